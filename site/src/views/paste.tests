import test_tabs { BrowserTab, css }
import ../job/real_tables { paged_log, two_spines }
import ../rules/helpers { pasted }
import ./visits { open_on }

with test_tabs

test "each side counts its cables, and is still there after a reload" {
  tab = open_on("Paste")
  expect tab.texts(css(".count")) == ["15 cables", "15 links"]
  tab.click("New job")
  expect tab.value("The plan") == "" and tab.texts(css(".count")) == ["0 cables", "0 links"]
  tab.type("The plan", "s:1 a:1\ns:2 b:1")
  tab.type("The report", "s:1 a:1\na:1 s:1")
  tab.reload()
  tab.click("Paste")
  expect tab.texts(css(".count")) == ["2 cables", "1 link"]
}

test "a line that can't be read is pointed out until it's mended" {
  tab = open_on("Paste")
  tab.type("The report", "s:1 a:1\ns:1 b:1")
  expect tab.texts(css(".problems li")) == ["Line 2: s:1 already has a cable to a:1, on line 1."]
  tab.type("The report", "s:1 a:1\ns:2 b:1")
  expect tab.count(css(".problems")) == 0
}

test "a job of one's own isn't replaced without asking" {
  tab = open_on("Paste")
  tab.type("The plan", "s:1 a:1")
  tab.click("New job")
  tab.click("Cancel")
  expect tab.value("The plan") == "s:1 a:1"
  tab.click("Load the example")
  tab.click("Replace")
  tab.click("Paste")
  expect tab.value("The plan").starts_with("# Row A")
}

test "a second tab follows what's typed in the first" {
  (first, second) = (open_on("Paste"), open_on("Paste"))
  first.type("The plan", "s:1 a:1")
  second.type("The report", "s:2 a:1")
  expect second.value("The plan") == "s:1 a:1" and first.value("The report") == "s:2 a:1"
}

test "a file can be opened in place of pasting" {
  tab = open_on("Paste")
  tab.add_file("seen.csv", "text/csv", "s,1,a,1".bytes)
  tab.type(css(".editor:nth-child(2) input[type=file]"), "seen.csv")
  expect tab.value("The report") == "s,1,a,1" and tab.value("The plan").starts_with("# Row A")
}

fn open_log(text: Str) -> BrowserTab {
  tab = open_on("Paste")
  tab.type("The plan", two_spines)
  tab.add_file("session.log", "text/plain", text.bytes)
  tab.type(css(".editor:nth-child(2) input[type=file]"), "session.log")
  tab
}

test "an opened log keeps the row that its pager wrote over its mark" {
  tab = open_log(paged_log)
  expect tab.texts(css(".count")) == ["3 cables", "3 links"] and tab.count(css(".problems")) == 0
  for label in ["Decide", "Accept the harmless, repair the rest", "Repair"] { tab.click(label) }
  expect tab.count(css(".step")) == 0
  expect tab.texts(css(".reason")).map(it => it.starts_with("This takes down lb for")) == [true]
}

test "a row that's on one line with a pager's mark is a problem" {
  expect open_log(paged_log.replace("\r", " ")).texts(css(".problems li"))
    == ["Line 3: This line has a pager's mark, such as --More--. Take the mark out."]
}

test "on a line of its own, one pager's mark is a problem, and Junos's is skipped" {
  tab = open_on("Paste")
  tab.type("The plan", pasted("core: s1 s2 / host: / s1:Eth1 la:Eth49 / s2:Eth1 la:Eth50"))
  report = pasted("la# / Et49 s1 Et1 120 / --More-- / Et50 s2 Et1 120")
  tab.type("The report", report)
  expect tab.texts(css(".problems li"))
    == ["Line 3: This line has a pager's mark, such as --More--. Take the mark out."]
  tab.type("The report", report.replace("--More--", "---(more)---"))
  expect tab.texts(css(".count"))[1] == "2 links" and tab.count(css(".problems")) == 0
}

test "an opened file's lines are counted as the editor shows them" {
  expect open_log("s:1 a:1\r\r\nnonsense\rs:2 b:1").texts(css(".problems strong")) == ["Line 3:"]
}

test "the guide explains hosts, management ports and the management line" {
  guide = open_on("Paste").texts(css(".guide dd"))
  expect guide.any(it => it.contains("no path goes through it"))
  expect guide.any(it => it.starts_with("A cable in a management port"))
  expect guide.any(it => it.starts_with("Management switches, and more management ports."))
}

test "the guide explains the tables, addresses and unchecked cables" {
  guide = open_on("Paste").texts(css(".guide dd")).join(" ")
  for words in ["Junos's five columns", "may stand alone", "MAC address", "is an empty table"] {
    expect guide.contains(words)
  }
}
