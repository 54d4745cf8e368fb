import ../job/large_row { rack_tables, twelve_racks }
import ../job/real_tables { lopsided_plan, one_spine, pasted, small_plan, spines_only }
import ../job/survey { Survey }
import ./checklist { make_checklist }

fn text_for(plan_text: Str, report_text: Str, steps_done: Size = 0) -> List<Text> {
  survey = Survey(plan_text, report_text)
  list = make_checklist(survey.plan, survey.seen, survey.findings, survey.unchecked)
  as_text(survey.plan, list, steps_done).lines().map(line => Text(line))
}

test "a checklist names each port and its rack, and shows what's ticked" {
  expect text_for("core: s\nrack R: a\nspare: s:9 a:9\ns:1 a:1", "s:2 a:1", steps_done: 1)[4..] == [
    "The cable from a:1 is in s:2, not 1",
    "[x] 1. Run a temporary cable from a:9 (R) to s:9. If either port isn't empty, stop and trace its cable. Wait for the link light.",
    "[ ] 2. Unplug s:2. Leave its other end in a:1 (R).",
    "[ ] 3. Plug into s:1. Use the end from s:2, which leads to a:1 (R). If the new port isn't empty, stop and trace its cable. Wait for the link light.",
    "[ ] 4. Remove the temporary cable between a:9 (R) and s:9. Take out both ends.",
  ]
}

test "a repair that needs downtime is apart from the numbered steps, with what goes down" {
  text = text_for("core: s\nrack R: a b\ns:1 a:1\na:2 b:1\nb:2 c:1", "s:2 a:1\na:2 b:1\nb:2 c:1")
  expect text[4] == "NEEDS DOWNTIME"
  expect text[8].starts_with("This takes down a, b in rack R and c for a moment")
  expect text[9] == "- Unplug s:2. Leave its other end in a:1 (R)."
}

test "a repair that strands a switch doesn't suggest spare ports" {
  expect text_for("core: s\ns:1 a:1", "s:1 a:1\ns:2 b:1")[8]
    == "This would leave b with no path to the core, even once it's finished."
}

test "a repair that strands some switches also names those that it takes down for a moment" {
  expect text_for("core: s\ns:1 a:1\nb:2 c:1", "s:1 b:1\ns:2 a:1\nb:2 c:1")[8]
    == "This would leave b, c with no path to the core, even once it's finished. It also takes down a for a moment."
}

// The server h hangs from a and b, so it outlasts either of their uplinks, but not both.
fn reasons_for_leaves(planned_uplinks: Str) -> List<Text> {
  served = "a:2 h:1\nb:2 h:2"
  text_for("core: s\nhost: h\n{planned_uplinks}\n{served}", "s:1 a:1\ns:3 b:1\n{served}")
    .filter(line => line.starts_with("This "))
}

test "a repair names what it takes down only because of the downtime above it" {
  expect reasons_for_leaves("s:1 c:1") == [
    "This would leave a with no path to the core, even once it's finished.",
    "This would leave b with no path to the core, even once it's finished. After the repairs above it, it also leaves h with no path to the core.",
  ]
  expect reasons_for_leaves("s:1 c:1\ns:7 b:1")[1]
    .ends_with("a temporary link. After the repairs above it, it also takes down h for a moment.")
  expect reasons_for_leaves("s:9 a:1\ns:4 b:1").map(it => it.contains("After")) == [false, false]
}

test "downtime says why a spare port on a host, or a management port, was no help" {
  (plan, report) = ("core: s\nhost: h\ns:1 a:1\ns:2 h:1", "s:3 a:1\ns:2 h:1")
  expect text_for("spare: a:9\n{plan}", report)[7].ends_with("would allow a temporary link.")
  for spare in ["h:2", "s:Ma1", "s:fxp0", "s:em0\nmanagement: s:em0"] {
    expect text_for("spare: a:9 {spare}\n{plan}", report)[7]
      .ends_with("a temporary link. It can't lead through a host or a management port.")
  }
}

test "downtime says why a spare port on a management switch was no help" {
  plan = "core: s o\nhost:\nmanagement: o\nspare: a:9 o:9\ns:1 a:1\ns:2 o:1"
  expect text_for(plan, "s:3 a:1\ns:2 o:1")[7].ends_with(
    "a temporary link. A management switch can connect only a power strip or another of its kind."
  )
}

test "an end that was parked is known by the spare port" {
  text = text_for("core: s t\nspare: a:9\ns:1 a:1\nt:1 a:2", "s:1 a:2\nt:1 a:1")
  expect text[6].starts_with(
    "[ ] 2. Park in the spare port a:9. Use the end from a:2, which leads to s:1."
  )
  expect text[10].starts_with("[ ] 6. Plug into a:1. Use the end from a:9, which leads to s:1.")
}

test "a checklist says that servers are taken to pass traffic, until the plan has a host line" {
  warning = "Servers are being taken to pass traffic, and a “host:” line in the plan corrects this."
  plan = "core: s\ns:1 srv:1\ns:2 pdu:mgmt0"
  expect text_for(plan, "s:3 srv:1")[2] == warning
  for line in ["host: srv", "host:"] {
    expect not text_for("{line}\n{plan}", "s:3 srv:1").has(warning)
  }
}

test "a checklist counts the unchecked cables, and tells what's not known from what's cut off" {
  expect text_for(small_plan, spines_only)[2..5] == [
    "Not checked: 3 planned cables. Paste the tables of la, lb.",
    "Whether these are connected is not known: srv1, srv2.",
    "",
  ]
  expect text_for(small_plan, "{spines_only}\nla#")[2..5] == [
    "Not checked: 1 planned cable. Paste the table of lb.",
    "Already cut off in the report: srv2.",
    "Whether these are connected is not known: srv1.",
  ]
  expect text_for("core: s\nhost: g h\ns:1 g:1\ng:2 h:1", "s#")[2]
    == "Not checked: 1 planned cable."
}

test "with one rack's tables, the other eleven are named as not known, and none of their devices" {
  racks = [1, 2, 3, 4, 6, 7, 8, 9, 10, 11, 12].map(rack => "rack R{rack}").join(" and ")
  expect text_for(twelve_racks(), rack_tables(5))[3]
    == "Whether these are connected is not known: {racks}."
}

test "devices that are not known are in number order, by rack, and those in no rack come last" {
  // In R10, a9 is cut off, and in R9, s is connected.
  racks = "rack R10: a10 a2 a9 / rack R9: s b1 / rack R2: c1"
  cables = "s:1 a10:1 / s:2 a2:1 / s:3 b1:1 / s:4 c1:1 / s:5 a11:1 / s:6 a3:1"
  expect text_for(pasted("core: s / host: / {racks} / {cables}"), "a9#")[4]
    == "Whether these are connected is not known: "
      + "rack R2 and b1 in rack R9 and a2, a10 in rack R10 and a3, a11."
}

test "a downtime names the devices that are not known and could go down with it, and no others" {
  text = text_for(lopsided_plan, one_spine)
  expect text[2] == "Not checked: 3 planned cables. Paste the tables of la, lb, s2."
  expect text[5] == "NEEDS DOWNTIME"
  expect text[9].starts_with("This takes down la for a moment")
  expect text[9].ends_with("a temporary link. Not known, and could go down with it: srv1.")
}
