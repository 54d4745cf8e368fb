import ./job { Job }

test "the example has one of everything" {
  survey = Survey(Job.example().plan_text, Job.example().report_text)
  expect survey.findings.map(finding => finding.kind.name).join(" ")
    == "shifted crossed misplaced misplaced missing unplanned equivalent"
  expect survey.count_as_planned() == 5
}

test "nothing is compared while a line can't be read, or a side is empty" {
  expect Survey("a:1 b:1", "a:1 b:2").findings.size == 1
  expect Survey("a:1 b:1", "a:1 b:2\nwhat").findings.is_empty()
  expect Survey("a:1 b:1\nwhat", "a:1 b:2").findings.is_empty()
  expect Survey("a:1 b:1", "").findings.is_empty()
}
