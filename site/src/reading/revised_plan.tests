import ../compare/findings { find_all }
import ../rules/plan { Plan }
import ../rules/random_rows { random_row }
import ./plan_text { read_plan }
import ./report { read_report }

fn accept_all(plan_text: Str, report_text: Str) -> Text {
  plan = read_plan(plan_text).plan
  found = find_all(plan, read_report(report_text, plan).wiring)
  revise(plan_text, found.flat_map(finding => finding.changes))
}

test "a moved cable keeps its place, its direction, its columns and its comment" {
  expect accept_all("core: s\ns,1,a,1 # blue\ns:5 -> b:1\nt:1 c:1", "a:1 s:2\nb:1 s:5\nc:1 u:1")
    == "core: s\ns,2,a,1  # blue\ns:5 -> b:1\nu:1 c:1\n"
}

test "a missing cable is struck out, and an unplanned one is added" {
  expect accept_all("s:1 a:1\n", "s:2 b:1") == "# Dropped: s:1 a:1\nb:1 s:2  # Accepted as found\n"
}

test "a cable that's listed from both ends is changed on both lines" {
  expect accept_all("s:1 a:1\na:1 s:1", "s:2 a:1") == "s:2 a:1\na:1 s:2\n"
}

test "the right line is changed in a file whose lines end in lone carriage returns" {
  expect accept_all("core: s\rs:1 a:1\rs:5 b:1", "s:2 a:1\rs:5 b:1")
    == "core: s\ns:2 a:1\ns:5 b:1\n"
}

test "a device that loses its last cable is struck from the lines that name it" {
  plan = "core: s\nhost: nas h # servers\nspare: s:9 n*:2\ns:1 h:1\ns:2 nas:1\n"
  revised = accept_all(plan, "s:1 h:1")
  expect read_plan(revised).problems.is_empty()
  expect revised.lines() == [
    "core: s",
    "host: h  # servers  # Dropped: nas",
    "spare: s:9  # Dropped: n*:2",
    "s:1 h:1",
    "# Dropped: s:2 nas:1",
  ]
}

test "a management line is kept, without the devices that are gone" {
  plan = "management: oob pdu:em0 a:em0\nmanagement: b\ns:1 a:1\ns:2 b:1\noob:1 pdu:em0\n"
  expect accept_all(plan, "s:1 a:1\ns:2 b:1").lines()[..2]
    == ["management: a:em0  # Dropped: oob pdu:em0", "management: b"]
}

test "a spreadsheet's line endings are kept" {
  expect accept_all("s,1,a,1\r\ns,2,b,1\r\n", "s:1 a:1\ns:3 b:1") == "s,1,a,1\r\ns,3,b,1\r\n"
}

test "whichever findings are accepted, the new plan reads back with just those changes" {
  seed = each(0..500)
  row = random_row(seed)
  accepted = find_all(row.plan, row.seen).filter(it => (it.id().size + seed) % 3 > 0)
  text = row.plan.wiring.cables.map(cable => cable.label()).join("\n")
  reading = read_plan(revise(text, accepted.flat_map(finding => finding.changes)))

  kept = row.plan.wiring.cables.filter(cable => not accepted.any(it => it.planned().has(cable)))
  expect reading.problems.is_empty()
  expect Set.of(reading.plan.wiring.cables) == Set.of(kept + accepted.flat_map(it => it.seen()))
}

// A plan that names each of its devices on lines of every kind, by name or by pattern.
fn annotated(plan: Plan, star: Str, ending: Str) -> Text {
  var text = ""
  for at, name in plan.devices().keys() {
    text.add("{if plan.core.has(name) { "core" } else { "host" }}: {name}{star}{ending}")
    text.add("spare: {name}{star}:8{ending}equivalent: {name}:8-9 # uplinks{ending}")
    text.add("management: {name}{star}:em0 {name}{star}{ending}")
    if at % 3 == 0 { text.add("rack R: {name}{star}{ending}") }
  }

  text + plan.wiring.cables.map(cable => cable.label() + ending).join("")
}

test "the new plan can be read, and keeps all that it said of the devices that are left" {
  seed = each(0..500)
  (row, ending) = (random_row(seed), each("\n", "\r\n"))
  text = annotated(row.plan, each("", "*"), ending)
  accepted = find_all(row.plan, row.seen).flat_map(finding => finding.changes)
  revised = revise(text, accepted)
  (before, after) = (read_plan(text).plan, read_plan(revised))
  expect after.problems.is_empty()

  left = after.plan.devices()
  expect after.plan.core == before.core.filter(name => left.has(name))
  expect after.plan.hosts == before.hosts.filter(name => left.has(name))
  expect after.plan.spares == before.spares.filter(end => left.has(end.device))
  expect after.plan.management_ports == before.management_ports.filter(end => left.has(end.device))
  expect after.plan.management_switches == before.management_switches.filter(name => left.has(name))
  expect after.plan.racks.keys() == before.racks.keys().filter(name => left.has(name))

  // A line that's about none of the accepted cables' devices is kept to the byte.
  touched = accepted.flat_map(change => change.ports()).map(end => end.device)
  kept = revised.split('\n').list()
  for at, line in text.split('\n').list() {
    is_touched = lines.words_of(line).any(word => touched.has(word.cut(':').0.cut('*').0))
    if not is_touched and not line.is_empty() { expect kept[at] == line }
  }
}
