import ../compare/findings { find_all }
import ../job/survey { Survey }
import ../rules/helpers { cable_of, port_of, wiring_of }
import ../rules/random_rows { any_row, glimpse_of }
import ../rules/sequence { Sequence }
import ./floor { Floor }

// The core is the switch s, and everything is to be repaired.
fn checklist_for(planned: [Str], seen: [Str], spares: [Str] = []) -> Checklist {
  plan = Plan { wiring: wiring_of(planned), core: ["s"], spares: Set.of(spares.map(port_of)) }
  make_checklist(plan, wiring_of(seen), find_all(plan, wiring_of(seen)))
}

fn spell(step: Step) -> Text {
  "{step.verb.name} {if step.ends == :both { step.cable.label() } else { step.near().label() }}"
}

fn steps_of(list: Checklist) -> List<Text> { list.work.sequence.steps.map(spell) }

test "a shifted bundle is moved one cable at a time, from its free end" {
  others = ["a:2 s:8", "b:2 s:9"]
  list = checklist_for(["a:1 s:2", "b:1 s:3"] + others, ["a:1 s:1", "b:1 s:2"] + others)
  expect steps_of(list) == ["unplug s:2", "plug s:3", "unplug s:1", "plug s:2"]
}

test "a missing uplink goes in before the only other one is moved" {
  list = checklist_for(["a:1 s:1", "a:2 s:2"], ["a:1 s:7"], spares: ["a:9", "s:9"])
  expect steps_of(list) == ["plug a:2 s:2", "unplug s:7", "plug s:1"]
}

test "a cable with both ends wrong is replaced before it's removed" {
  expect steps_of(checklist_for(["a:1 s:1"], ["a:2 s:2"])) == ["plug a:1 s:1", "unplug a:2 s:2"]
}

test "switches that are cut off are put right before they're connected" {
  list = checklist_for(["a:1 b:1", "a:2 s:1"], ["a:1 b:5"])
  expect steps_of(list) == ["unplug b:5", "plug b:1", "plug a:2 s:1"]
}

test "moving an only uplink needs downtime, for all that's behind it" {
  list = checklist_for(["a:1 s:1", "a:2 b:1"], ["a:1 s:2", "a:2 b:1"])
  expect steps_of(list).is_empty() and list.downtime.size == 1
  expect list.downtime[0].steps.map(spell) == ["unplug s:2", "plug s:1"]
  expect list.downtime[0].alone.interrupted == ["a", "b"]
    and list.downtime[0].alone.stranded.is_empty()
}

test "removing a rack's only cable strands it, however many spares there are" {
  list = checklist_for(["b:1 s:2"], ["a:1 s:1", "b:1 s:2"], spares: ["a:9", "s:9"])
  expect steps_of(list).is_empty() and list.downtime[0].alone.stranded == ["a"]
}

test "an only uplink is moved behind a temporary cable, which is then taken out" {
  list = checklist_for(["a:1 s:1"], ["a:1 s:2"], spares: ["a:9", "s:9"])
  expect steps_of(list) == ["plug a:9 s:9", "unplug s:2", "plug s:1", "unplug a:9 s:9"]
}

test "a spare port that holds a cable isn't used" {
  list = checklist_for(["a:1 s:1", "a:9 b:1"], ["a:1 s:2", "a:9 b:1"], spares: ["a:9", "s:9"])
  expect list.downtime.size == 1
}

test "a rack's two uplinks are uncrossed by parking one in a spare port" {
  list = checklist_for(
    ["a:1 s:1", "a:2 t:1", "s:2 t:2"],
    ["a:2 s:1", "a:1 t:1", "s:2 t:2"],
    spares: ["a:9"],
  )
  expect steps_of(list)
    == ["unplug a:2", "plug a:9", "unplug a:1", "plug a:2", "unplug a:9", "plug a:1"]
}

test "one spare port on the core serves each rack in turn" {
  spares = ["s:9", "a:9", "b:9"]
  list = checklist_for(["a:1 s:1", "b:1 s:2"], ["a:1 s:2", "b:1 s:3"], spares)
  expect steps_of(list) == [
    "plug a:9 s:9", "unplug s:2", "plug s:1", "unplug a:9 s:9",
    "plug b:9 s:9", "unplug s:3", "plug s:2", "unplug b:9 s:9",
  ]
}

test "two repairs that each need the other are made together" {
  // The core's port 1 goes from rack a to rack c, and its port 2 from rack b to rack d. Rack c
  // leads on to b, and d to a.
  others = ["b:2 c:2", "a:2 d:2"]
  planned: List<Str> = ["c:1 s:1", "d:1 s:2"] + others
  seen: List<Str> = ["a:1 s:1", "b:1 s:2"] + others
  expect checklist_for(planned, seen).downtime.size == 2

  list = checklist_for(planned, seen, spares: ["a:9", "s:9"])
  expect steps_of(list)
    == ["plug a:9 s:9", "unplug a:1", "plug c:1", "unplug b:1", "plug d:1", "unplug a:9 s:9"]
}

test "a checklist can begin with some of another's steps, temporary links and all" {
  set_time_limit(120s)
  row = any_row(each(-500..1000))
  repairs = find_all(row.plan, row.seen)
  chores = make_checklist(row.plan, row.seen, repairs).work.chores
  for count in 1..=chores.size {
    kept = chores[..count]
    next = make_checklist(row.plan, row.seen, repairs, kept: kept).work.chores
    is_whole = chores[count..].all(later => kept.all(it => it.repair != later.repair))
    if is_whole { expect next[..count] == kept } else { expect next == chores }
  }
}

test "kept steps come first, unless they're unsafe, unfinished, or borrow a port that's not spare" {
  plan = Plan {
    wiring: wiring_of(["a:1 s:1", "b:1 s:3"]),
    core: ["s"],
    spares: Set.of(["a:9", "s:9"].map(port_of)),
  }

  seen = wiring_of(["a:1 s:2"])
  repairs = find_all(plan, seen)
  usual = make_checklist(plan, seen, repairs).work.chores
  [missing, link, pull, push, unlink] = usual else panic("one cable is run, and one is moved")
  moved_first: List<Chore> = [link, pull, push, unlink]
  expect make_checklist(plan, seen, repairs, kept: moved_first).work.chores
    == moved_first + [missing]

  stolen = Chore { ..link, step: Step.whole(:plug, cable_of("a:9 s:8")) }
  refused: List<List<Chore>> = [
    [pull, push],
    [link, pull, push],
    [stolen, pull, push, stolen.undone()],
    [Chore { ..missing, repair: 7 }],
  ]

  for kept in refused {
    expect make_checklist(plan, seen, repairs, kept: kept).work.chores == usual
  }
}

// The seen cables with some findings repaired.
fn repaired(seen: Wiring, made: [Finding]) -> Floor {
  kept = seen.cables.filter(cable => not made.any(finding => finding.seen().has(cable)))
  Floor(kept + made.flat_map(finding => finding.planned()))
}

test "acted out, a checklist keeps the rules and makes just the repairs that it says" {
  set_time_limit(120s)
  number = each(-1500..3000)
  row = any_row(number)
  repairs = find_all(row.plan, row.seen).filter(it => (it.id().size + number / 2) % 5 != 0)
  list = make_checklist(row.plan, row.seen, repairs)

  var floor = Floor(row.seen.cables)
  for chore in list.work.chores {
    before = floor.connected(row)
    floor.act(chore.step)
    if chore.is_temporary {
      expect row.plan.usable_spares().has(chore.step.near())
      expect chore.step.ends != :both or row.plan.usable_spares().has(chore.step.far())
    }

    expect floor.connected(row).has_all(before)
  }

  put_off = list.downtime.map(it => repairs[it.repair])
  expect floor.layout() == repaired(row.seen, repairs.filter(it => not put_off.has(it))).layout()

  for window in list.downtime {
    expect not window.alone.interrupted.is_empty()
    for step in window.steps { floor.act(step) }
  }

  expect floor.layout() == repaired(row.seen, repairs).layout()
}

test "downtime is said to take down just what it does" {
  set_time_limit(120s)
  row = any_row(each(-1500..3000))
  list = make_checklist(row.plan, row.seen, find_all(row.plan, row.seen))
  for window in list.downtime {
    var floor = Floor(list.work.sequence.links), interrupted = Set<Text>()
    before = floor.connected(row)
    for step in window.steps {
      floor.act(step)
      interrupted.add_all(before.difference(floor.connected(row)))
    }

    expect window.alone.interrupted == interrupted.keys().sorted()
    expect window.alone.stranded == before.difference(floor.connected(row)).keys().sorted()
  }
}

// Tries every order of a repair's own steps.
fn has_safe_order(row: Sequence, left: [Step]) -> Bool {
  left.is_empty() or left.any(step => {
    var next = copy row
    next.take_step(step) and has_safe_order(next, left.filter(other => other != step))
  })
}

test "a repair isn't put off if some order of its own steps is safe" {
  set_time_limit(120s)
  row = any_row(each(-1500..3000))
  list = make_checklist(row.plan, row.seen, find_all(row.plan, row.seen))
  for window in list.downtime {
    if window.steps.size <= 8 { expect not has_safe_order(list.work.sequence, window.steps) }
  }
}

test "with unchecked cables, a repair needs downtime only if it isn't safe by the seen ones" {
  set_time_limit(120s)
  var waits = 0, outages = 0
  for number in -1000..2000 {
    glimpse = glimpse_of(number)
    survey = Survey(glimpse.row.plan_text(), glimpse.report_text())
    list = make_checklist(survey.plan, survey.seen, survey.findings, survey.unchecked)
    var seen = Wiring()
    for link in list.work.sequence.links { expect seen.add(link) }
    for window in list.downtime.filter(it => it.steps.size <= 8) {
      expect not has_safe_order(Sequence(list.work.sequence.roles, seen), window.steps)
    }

    waits += list.waiting.size
    outages += list.downtime.size
  }

  expect waits > 100 and outages > 100
}

test "a repair isn't given up because another is a dead end at one of its switches" {
  row = any_row(179_731)
  list = make_checklist(row.plan, row.seen, find_all(row.plan, row.seen))
  expect list.repairs.size == 3 and list.downtime.map(window => window.repair) == [1]
}

test "with spare ports everywhere, only a repair that strands a switch is put off" {
  set_time_limit(120s)
  row = any_row(each(-1500..3000))
  devices =
    row.plan.devices().union(Set.of(row.seen.cables.flat_map(it => [it.a.device, it.b.device])))
  spares =
    devices.keys().flat_map(device => List.filled_by(6, n => cables.Port { device, name: "9{n}" }))
  list = make_checklist(
    Plan { ..row.plan, spares: Set.of(spares) },
    row.seen,
    find_all(row.plan, row.seen),
  )
  expect list.downtime.all(window => not window.alone.stranded.is_empty())
}
