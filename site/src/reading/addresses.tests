import ../compare/wording { headline }
import ../drawing/layout { lay_out }
import ../job/real_tables { crossed_servers, mixed_tables, server_on_wrong_leaf, small_plan }
import ../job/survey { Survey }
import ../repair/sections { as_text }
import ../rules/helpers { pasted }
import ./revised_plan { revise }

fn assumed_in(survey: Survey) -> List<Text> { survey.assumed.map(end => end.label()).sorted() }

fn problem_lines(report: Str) -> List<Size> {
  survey = Survey(small_plan, report)
  expect survey.findings.is_empty()
  survey.report_problems.map(problem => problem.line)
}

test "a row that's as planned has no differences, though its tables give addresses" {
  survey = Survey(small_plan, mixed_tables)
  expect survey.is_complete() and survey.findings.is_empty() and survey.count_as_planned() == 7
  expect assumed_in(survey) == ["srv1:eno1", "srv1:eno2"]
  expect problem_lines(mixed_tables.lines()[..10].join("\n")) == [10]
}

test "two servers that give addresses are found to be crossed" {
  survey = Survey(small_plan, crossed_servers)
  expect survey.findings.map(headline) == ["la:Eth1 and la:Eth2 have each other's cables"]
  list = survey.checklist_for(survey.findings)
  expect list.work.chores.is_empty()
  expect list.downtime.map(it => it.alone.interrupted.join(" ")) == ["srv2"]
}

test "a server's own table names its port" {
  survey = Survey(small_plan, "{crossed_servers}\nsrv1#\neno3 lb Et1 120")
  expect survey.findings.map(headline)[1..] == ["The cable from lb:Eth1 is in srv1:eno3, not eno2"]
  expect assumed_in(survey) == ["srv1:eno1", "srv2:eno1"]
}

test "a server on the wrong leaf gets its only port, and an unplanned one keeps its address" {
  expect Survey(small_plan, server_on_wrong_leaf).findings.map(headline) == [
    "The cable from srv2:eno1 is in lb:Eth2, not la:Eth2",
    "The plan has no cable between lb:Eth5 and new:3cec.ef12.34a9",
  ]
  expect problem_lines("{server_on_wrong_leaf}\nEt6 srv2 3cec.ef12.34a4 120") == [9, 11]
}

// The problems if there are any, or else the links, with a ? after each assumed port. An @ in
// either text stands for all of an address but its last digit.
fn reading_of(plan: Str, report: Str) -> List<Text> {
  (plan_text, report_text) =
    (plan.replace("@", "3cec.ef12.34a"), report.replace("@", "3cec.ef12.34a"))
  survey = Survey(pasted(plan_text), pasted(report_text))
  if not survey.is_complete() {
    return survey.report_problems.map(it => "{it.line}: {it.message}")
  }

  survey.seen.cables.map(cable => {
    [cable.a, cable.b]
      .map(end => end.label() + if survey.assumed.has(end) { "?" } else { "" })
      .join(" ")
      .replace("3cec.ef12.34a", "@")
  })
}

const write_it_in = "Write the port in, in place of its address."

test "an address is written with dots, colons or dashes, and only in a table" {
  for address in [
    "3cec.ef12.34a1", "3C:EC:EF:12:34:A1", "3c-ec-ef-12-34-a1", "0011-2233-4455", "aaaa.bbbb.cccc",
  ] {
    expect reading_of("a:1 h:e1", "a# / 1 h {address} 120") == ["a:1 h:e1?"]
  }

  for name in ["3cec.ef12.34b", "3cec.ef12.34g1", "3cec.ef12:34a1", "3cecef1234a1"] {
    expect reading_of("a:1 h:e1", "a# / 1 h {name} 120") == ["a:1 h:{name}"]
  }

  expect reading_of("a:1 h:e1", "a:1 h:@1") == ["a:1 h:@1"]
}

test "each round goes over all the rows before the next, in whatever order they're pasted" {
  tables: List<Text> = ["c# / 9 h @3 120", "b# / 9 h @2 120", "a# / 1 h @1 120"]
  first = each(0..3)
  report = (tables[first..] + tables[..first]).join(" / ")
  expect reading_of("a:1 h:e1 / b:1 h:e2 / a:2 h:e3", report).sorted()
    == ["a:1 h:e1?", "b:9 h:e2?", "c:9 h:e3?"]
}

test "a port that the report has filled isn't assumed" {
  plan = "a:1 h:e1 / b:1 h:e2"
  expect reading_of(plan, "a# / 1 h @1 120 / b# / 1 h e1 120") == ["a:1 h:e2?", "b:1 h:e1"]
  expect reading_of(plan, "a# / 1 h @1 120 / h# / e1 b @2 120") == ["a:1 h:e2?", "b:1? h:e1"]
}

test "a row is a problem if it could be several ports, or none, or the same as another" {
  nameless = "The plan doesn't tell which of h's ports this is. {write_it_in}"
  expect reading_of("a:1 h:e1 / a:2 h:e2", "a# / 3 h @1 120") == ["2: {nameless}"]
  expect reading_of("a:1 h:e1", "a# / 2 h @2 120 / 1 h @1 120") == ["2: {nameless}"]

  contested = "This row and another would both be h:e1. {write_it_in}"
  expect reading_of("a:1 h:e1 / b:1 h:e2", "a# / 2 h @1 120 / 3 h @2 120")
    == ["2: {contested}", "3: {contested}"]
}

test "a row with an address is a problem if another line has a different neighbor there" {
  expect reading_of("a:1 h:e1", "a:1 b:1 / a# / 1 h @1 120")
    == ["3: a:1 already has a cable to b:1, on line 1."]
}

test "a table that's pasted twice has each cable once, but a bond's ports may share an address" {
  rows = "a# / 5 h @1 120 / b# / 5 h @1 120"
  expect reading_of("a:1 h:e1 / b:1 h:e2", "{rows} / {rows}") == ["a:5 h:e1?", "b:5 h:e2?"]
}

test "a plain line names a port too, even an unplanned neighbor's" {
  expect reading_of("a:1 h:e1", "h:e7 a:1 / a:2 x:e1 / a# / 1 h @1 120 / 2 x @2 120")
    == ["a:1 h:e7", "a:2 x:e1"]
}

test "a port that the plan calls by its address is that port" {
  expect reading_of("a:1 h:@1 / a:2 h:@2", "a# / 1 h @2 120 / 2 h @1 120")
    == ["a:1 h:@2", "a:2 h:@1"]
}

test "two tables that give each other's addresses have each cable once" {
  expect reading_of("a:1 b:1", "a# / 1 b @1 120 / b# / 2 a @2 120") == ["a:1 b:2"]
  expect reading_of(
    "a:1 b:1 / a:2 b:2",
    "a# / 1 b @1 120 / 2 b @2 120 / b# / 1 a @3 120 / 7 a @4 120",
  ) == ["a:1? b:1?", "a:2? b:7?"]
}

const one_leaf = pasted("core: s1 / host: / s1:Eth1 la:Eth49")

test "an unplanned device's address keeps its zeros, though a port's number doesn't" {
  report =
    pasted("s1# / Et01 la Et49 120 / Et2 srv9 00:1c:73:00:05:01 120 / Et5 new 0c42.a100.0009 120")
  survey = Survey(one_leaf, report)
  expect survey.findings.map(headline) == [
    "The plan has no cable between new:0c42.a100.0009 and s1:Eth5",
    "The plan has no cable between s1:Eth2 and srv9:00:1c:73:00:05:01",
  ]

  copied = as_text(survey.plan, survey.checklist_for(survey.findings), 0)
  revised = revise(one_leaf, survey.findings.flat_map(finding => finding.changes))
  expect copied.contains("- Remove the cable between new:0c42.a100.0009 and s1:Eth5.")
  expect copied.contains("- Remove the cable between s1:Eth2 and srv9:00:1c:73:00:05:01.")
  expect revised.contains("new:0c42.a100.0009 ") and revised.contains("srv9:00:1c:73:00:05:01 ")
  again = Survey(revised, report)
  expect again.is_complete() and again.findings.is_empty() and again.assumed.is_empty()
}

test "any address is shown with all of its digits, in words and in the picture" (picks: List<u8>) {
  digits = List.filled_by(12, at => "00019aCf".bytes[Int(picks.get(at) else 0) % 8])
  (width, separator) = each((2, ":"), (2, "-"), (4, "."), (4, "-"), (6, "-"))
  address = digits.chunks(width).map(group => group.utf8_lossy()).join(separator)
  survey =
    Survey(one_leaf, "s1:Eth1 la:Eth49\n" + each("s1#\nEt2 x {address} 120", "s1:Eth2 x:{address}"))

  shown = address.lower_ascii()
  expect survey.findings.map(headline) == ["The plan has no cable between s1:Eth2 and x:{shown}"]
  expect lay_out(survey.plan, survey.seen).sockets.any((_, socket) => socket.label == shown)
}

test "a decision that was saved while an address had no zeros is still for its difference" {
  survey = Survey(one_leaf, pasted("s1# / Et1 la Et49 120 / Et2 srv9 00:1c:73:00:05:01 120"))
  expect survey.findings.map(it => it.id()) == [" => s1:Eth2 srv9:0:1c:73:0:5:1"]
}

test "an address that an earlier page wrote without its zeros is still that port" {
  (short, full) = ("0c42.a100.9", "0c42.a100.0009")
  expect reading_of("a:1 h:{short} / a:2 h:e2", "a# / 2 h {full} 120") == ["a:2 h:{short}"]
  expect reading_of("a:1 h:{full}", "a:1 h:{short}") == ["a:1 h:{full}"]
}

test "two addresses that differ only in where a zero is are two ports" {
  expect reading_of("a:1 h:0c42.a100.01a1", "a:1 h:0c42.a100.1a01") == ["a:1 h:0c42.a100.1a01"]
}
