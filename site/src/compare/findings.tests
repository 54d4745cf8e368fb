import ../rules/helpers { port_of, wiring_of }
import ../rules/random_rows { random_row }

// Each finding's kind and its number of changes.
fn kinds(planned: [Str], seen: [Str], equivalent: [Str] = []) -> List<Text> {
  plan = Plan { wiring: wiring_of(planned), equivalents: [Set.of(equivalent.map(port_of))] }
  find_all(plan, wiring_of(seen)).map(finding => "{finding.kind.name} {finding.changes.size}")
}

// Cables from racks a, b, c and so on to these ports of the switch s. A blank leaves one out.
fn uplinks(ports: [Str]) -> List<Text> {
  var cables = List<Text>()
  for at, name in ports {
    if name != "" { cables.push("{"abcdefgh"[at..at + 1]}:1 s:{name}") }
  }

  cables
}

fn uplink_kinds(planned: [Str], seen: [Str], equivalent: [Str] = []) -> List<Text> {
  kinds(uplinks(planned).map(it => it[..]), uplinks(seen).map(it => it[..]), equivalent)
}

test "a port is harmless only if the plan calls it equivalent" {
  expect uplink_kinds(["1"], ["2"], equivalent: ["s:1", "s:2"]) == ["equivalent 1"]
  expect uplink_kinds(["1"], ["3"], equivalent: ["s:1", "s:2"]) == ["misplaced 1"]
  expect uplink_kinds(["1", "2"], ["2", "1"], equivalent: ["s:1", "s:2"]) == ["equivalent 2"]
}

test "an equivalent port isn't harmless if a missing cable needs it" {
  expect uplink_kinds(["1", "2"], ["2", ""], equivalent: ["s:1", "s:2"]) == ["misplaced 2"]
}

test "crossed pairs that are side by side stay apart" {
  expect uplink_kinds(["1", "2", "3", "4"], ["2", "1", "4", "3"]) == ["crossed 2", "crossed 2"]
}

test "a pair can be crossed between different switches" {
  expect kinds(["a:1 s:1", "b:1 t:1"], ["a:1 t:1", "b:1 s:1"]) == ["crossed 2"]
}

test "a bundle is shifted up, down, round, or by the first of its numbers" {
  expect uplink_kinds(["8", "9", "10"], ["9", "10", "11"]) == ["shifted 3"]
  expect uplink_kinds(["8", "9", "10"], ["7", "8", "9"]) == ["shifted 3"]
  expect uplink_kinds(["8", "9", "10"], ["9", "10", "8"]) == ["shifted 3"]
  expect uplink_kinds(["Eth9/1", "Eth10/1"], ["Eth10/1", "Eth11/1"]) == ["shifted 2"]
}

test "a bundle on every other port is one finding, but far ports aren't a bundle" {
  expect uplink_kinds(["1", "3", "5"], ["2", "4", "6"]) == ["shifted 3"]
  expect uplink_kinds(["1", "30"], ["2", "31"]) == ["misplaced 1", "misplaced 1"]
}

test "a bundle that closed up over a missing cable keeps that cable with it" {
  expect uplink_kinds(["1", "2", "3", "4"], ["1", "", "2", "3"]) == ["shifted 3"]
}

test "cables that moved by different amounts aren't a bundle" {
  expect uplink_kinds(["1", "2", "3"], ["2", "3", "9"]) == ["misplaced 3"]
}

test "missing and unplanned cables are told apart" {
  expect uplink_kinds(["1", ""], ["", "2"]) == ["missing 1", "unplanned 1"]
}

test "every change is in one finding, and no two findings share a port" {
  row = random_row(each(0..400))
  findings = find_all(row.plan, row.seen)
  expect findings.sum(finding => finding.changes.size) == find_changes(row.plan, row.seen).size
  ports = findings.map(it => Set.of((it.planned() + it.seen()).flat_map(c => [c.a, c.b])))
  for at, one in ports { expect ports[..at].all(other => not other.has_any(one)) }
}
