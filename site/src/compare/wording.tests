import random
import ../job/survey { Survey }

fn headlines(plan_text: Str, report_text: Str) -> List<Text> {
  Survey(plan_text, report_text).findings.map(headline)
}

const three = "s:1 a:1\ns:2 b:1\ns:3 c:1"

test "a bundle's headline counts only the cables that it's true of" {
  expect headlines(three, "s:3 a:1\ns:4 b:1\ns:5 c:1") == ["3 cables are 2 ports too high on s"]
  expect headlines(three, "s:2 a:1\ns:3 b:1\ns:1 c:1")
    == ["2 cables are one port too high on s, and one has come round to the other end"]
  expect headlines(three, "s:2 a:1\ns:3 b:1\ns:4 c:1\ns:1 x:1")
    == ["3 cables are one port too high on s, with 1 unplanned"]
}

test "a tangle is placed at the switch whose ports are wrong" {
  expect headlines(three, "s:2 a:1\ns:3 b:1\ns:9 c:1") == ["3 cables are mixed up around s"]
}

test "a cable with both ends wrong names all four ports" {
  expect headlines("a:1 s:2", "a:3 s:4") == ["A cable is in a:3 and s:4, not 1 and 2"]
}

test "an equivalent port that isn't harmless says why" {
  survey = Survey("equivalent: s:1-2\ns:1 a:1\ns:2 b:1", "s:2 a:1")
  expect caveat(survey.plan, survey.findings[0])?.contains("tied up with a real mistake") == true
}

// Six pairs of racks on one switch. Each pair's cables are right, or have one of a few slips.
fn paired_slips(seed: Int) -> (Text, Text) {
  var rng = random.new(seed), plan = "equivalent: s:20-99\n", report = ""
  for pair in 0..6 {
    first = pair * 7 + 1
    plan.add("s:{first} a{pair}:1\ns:{first + 1} b{pair}:1\n")
    (a, b) = [(0, 1), (1, 0), (1, 2), (1, 4), (0, 3)][rng.below(5)]
    report.add("s:{first + a} a{pair}:1\n")
    if rng.below(4) > 0 { report.add("s:{first + b} b{pair}:1\n") }
  }

  (plan, report)
}

test "no two headings are alike, and only those that would be name a port for it" {
  (plan, report) = paired_slips(each(0..500))
  found = Survey(plan, report).findings
  expect Set.of(found.map(headline)).size == found.size

  alone = found.map(it => headline(Finding { kind: it.kind, changes: it.changes }))
  for at, finding in found {
    own_ports = finding.changes.flat_map(change => change.ports())
    if alone.count(it => it == alone[at]) == 1 {
      expect headline(finding) == alone[at]
    } else {
      expect own_ports.any(end => headline(finding) == "{alone[at]}, starting at {end.label()}")
    }
  }
}
