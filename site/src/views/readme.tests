// The example at the top of README.md, as a newcomer would follow it.
import test_tabs { open_tab }

with test_tabs

const readme: Str = embed "../../../README.md"

fn block_of(kind: Str) -> Text {
  rest = readme.cut_text("```{kind}\n").1 else panic("README.md shows a {kind}")
  rest.cut_text("```").0
}

test "the README's plan and report give the checklist that it shows" {
  set_time_limit(120s)
  tab = open_tab("/")
  tab.click("New job")
  tab.type("The plan", block_of("plan"))
  tab.type("The report", block_of("report"))
  for label in ["Compare", "Accept the harmless, repair the rest", "Repair", "Copy"] {
    tab.click(label)
  }

  expect tab.copied() == block_of("checklist")
}
