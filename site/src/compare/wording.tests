import ../job/survey { Survey }

fn headlines(plan_text: Str, report_text: Str) -> List<Text> {
  Survey(plan_text, report_text).findings.map(headline)
}

const three = "s:1 a:1\ns:2 b:1\ns:3 c:1"

test "a bundle's headline counts only the cables that it's true of" {
  expect headlines(three, "s:3 a:1\ns:4 b:1\ns:5 c:1") == ["3 cables are 2 ports too high on s"]
  expect headlines(three, "s:2 a:1\ns:3 b:1\ns:1 c:1")
    == ["2 cables are one port too high on s, and one has come round to the other end"]
  expect headlines(three, "s:2 a:1\ns:3 b:1\ns:4 c:1\ns:1 x:1")
    == ["3 cables are one port too high on s, with 1 unplanned"]
}

test "a tangle is placed at the switch whose ports are wrong" {
  expect headlines(three, "s:2 a:1\ns:3 b:1\ns:9 c:1") == ["3 cables are mixed up around s"]
}

test "a cable with both ends wrong names all four ports" {
  expect headlines("a:1 s:2", "a:3 s:4") == ["A cable is in a:3 and s:4, not 1 and 2"]
}

test "an equivalent port that isn't harmless says why" {
  survey = Survey("equivalent: s:1-2\ns:1 a:1\ns:2 b:1", "s:2 a:1")
  expect caveat(survey.plan, survey.findings[0])?.contains("tied up with a real mistake") == true
}
