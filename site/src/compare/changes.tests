import ../rules/helpers { port_of, wiring_of }
import ../rules/random_rows { random_row }

fn describe(change: Change) -> Text {
  "{change.planned()?.label() else "none"} => {change.seen()?.label() else "none"}"
}

fn changes_in(planned: [Str], seen: [Str], equivalent: [Str] = []) -> List<Text> {
  plan = Plan { wiring: wiring_of(planned), equivalents: [Set.of(equivalent.map(port_of))] }
  find_changes(plan, wiring_of(seen)).map(describe).sorted()
}

test "a cable that's as planned is no change" {
  expect changes_in(["a:1 s:1"], ["s:1 a:1"]).is_empty()
}

test "a crossed pair is put down to the switch where the ends lie together" {
  expect changes_in(["a:1 s:1", "b:1 s:2"], ["a:1 s:2", "b:1 s:1"])
    == ["a:1 s:1 => a:1 s:2", "b:1 s:2 => b:1 s:1"]
}

test "a bundle between two switches is paired one way, in whatever order it's listed" {
  expect changes_in(["a:2 s:2", "a:3 s:3", "a:1 s:1"], ["a:2 s:1", "a:3 s:2", "a:4 s:3"])
    == ["a:1 s:1 => a:2 s:1", "a:2 s:2 => a:3 s:2", "a:3 s:3 => a:4 s:3"]
}

test "a cable with both ends wrong is known by its switches" {
  expect changes_in(["a:1 s:1", "b:1 s:2"], ["a:7 s:7", "c:1 s:8"])
    == ["a:1 s:1 => a:7 s:7", "b:1 s:2 => none", "none => c:1 s:8"]
}

test "a harmless reading wins over one that only shares a port" {
  ports = ["s:1", "s:2", "a:1", "a:2", "b:1", "b:2"]
  expect changes_in(["a:1 s:1", "b:1 s:2"], ["a:2 s:2", "b:2 s:1"], equivalent: ports)
    == ["a:1 s:1 => a:2 s:2", "b:1 s:2 => b:2 s:1"]
}

test "the changes have each cable that differs, once" {
  row = random_row(each(0..400))
  changes = find_changes(row.plan, row.seen)
  (planned, seen) = (row.plan.wiring.cables, row.seen.cables)
  expect changes.filter_map(it => it.planned()).map(it => it.label()).sorted()
    == planned.filter(it => not seen.has(it)).map(it => it.label()).sorted()
  expect changes.filter_map(it => it.seen()).map(it => it.label()).sorted()
    == seen.filter(it => not planned.has(it)).map(it => it.label()).sorted()
}
