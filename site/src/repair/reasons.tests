import ../job/real_tables { lopsided_plan, one_spine }
import ./outcomes { text_for }

test "a repair that needs downtime is apart from the numbered steps, with what goes down" {
  text = text_for("core: s\nrack R: a b\ns:1 a:1\na:2 b:1\nb:2 c:1", "s:2 a:1\na:2 b:1\nb:2 c:1")
  expect text[4] == "NEEDS DOWNTIME"
  expect text[8].starts_with("This takes down a, b in rack R and c for a moment")
  expect text[9] == "- Unplug s:2. Leave its other end in a:1 (R)."
}

test "a repair that strands a switch doesn't suggest spare ports" {
  expect text_for("core: s\ns:1 a:1", "s:1 a:1\ns:2 b:1")[8]
    == "This would leave b with no path to the core, even once it's finished."
}

test "a repair that strands some switches also names those that it takes down for a moment" {
  expect text_for("core: s\ns:1 a:1\nb:2 c:1", "s:1 b:1\ns:2 a:1\nb:2 c:1")[8]
    == "This would leave b, c with no path to the core, even once it's finished. It also takes down a for a moment."
}

// The server h hangs from a and b, so it outlasts either of their uplinks, but not both.
fn reasons_for_leaves(planned_uplinks: Str) -> List<Text> {
  served = "a:2 h:1\nb:2 h:2"
  text_for("core: s\nhost: h\n{planned_uplinks}\n{served}", "s:1 a:1\ns:3 b:1\n{served}")
    .filter(line => line.starts_with("This "))
}

test "a repair names what it takes down only because of the downtime above it" {
  expect reasons_for_leaves("s:1 c:1") == [
    "This would leave a with no path to the core, even once it's finished.",
    "This would leave b with no path to the core, even once it's finished. After the repairs above it, it also leaves h with no path to the core.",
  ]
  expect reasons_for_leaves("s:1 c:1\ns:7 b:1")[1]
    .ends_with("a temporary link. After the repairs above it, it also takes down h for a moment.")
  expect reasons_for_leaves("s:9 a:1\ns:4 b:1").map(it => it.contains("After")) == [false, false]
}

test "downtime says why a spare port on a host, or a management port, was no help" {
  (plan, report) = ("core: s\nhost: h\ns:1 a:1\ns:2 h:1", "s:3 a:1\ns:2 h:1")
  expect text_for("spare: a:9\n{plan}", report)[7].ends_with("would allow a temporary link.")
  for spare in ["h:2", "s:Ma1", "s:fxp0", "s:em0\nmanagement: s:em0"] {
    expect text_for("spare: a:9 {spare}\n{plan}", report)[7]
      .ends_with("a temporary link. It can't lead through a host or a management port.")
  }
}

test "downtime says why a spare port on a management switch was no help" {
  plan = "core: s o\nhost:\nmanagement: o\nspare: a:9 o:9\ns:1 a:1\ns:2 o:1"
  expect text_for(plan, "s:3 a:1\ns:2 o:1")[7].ends_with(
    "a temporary link. A management switch can connect only a power strip or another of its kind."
  )
}

test "a downtime names the devices that are not known and could go down with it, and no others" {
  text = text_for(lopsided_plan, one_spine)
  expect text[2] == "Not checked: 3 planned cables. Paste the tables of la, lb, s2."
  expect text[5] == "NEEDS DOWNTIME"
  expect text[9].starts_with("This takes down la for a moment")
  expect text[9].ends_with("a temporary link. Not known, and could go down with it: srv1.")
}
