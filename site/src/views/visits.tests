// Ways for a page test to get to where it begins.
import test_tabs { BrowserTab, open_tab }

pub fn open_on(screen: Str) -> BrowserTab {
  tab = open_tab("/")
  tab.click(screen)
  tab
}

pub fn open_job(plan: Str, report: Str) -> BrowserTab {
  tab = open_on("Paste")
  tab.type("The plan", plan)
  tab.type("The report", report)
  tab.click("Decide")
  tab
}
