// Ways for a page test to get to where it begins.
import test_tabs { BrowserTab, open_tab }

pub fn open_on(screen: Str) -> BrowserTab {
  tab = open_tab("/")
  tab.click(screen)
  tab
}

pub fn open_saved(text: Str) -> BrowserTab {
  tab = open_tab("/")
  tab.store(:local, "cables-job", text)
  tab.reload()
  tab
}

pub fn saved_in(tab: BrowserTab) -> Text {
  tab.stored(:local, "cables-job") else panic("a job has been saved")
}

pub fn open_job(plan: Str, report: Str) -> BrowserTab {
  tab = open_on("Paste")
  tab.type("The plan", plan)
  tab.type("The report", report)
  tab.click("Decide")
  tab
}

pub fn open_repairs(plan: Str, report: Str) -> BrowserTab {
  tab = open_job(plan, report)
  tab.click("Accept the harmless, repair the rest")
  tab.click("Repair")
  tab
}

// The example, with everything but its harmless difference marked for repair.
pub fn open_checklist() -> BrowserTab {
  tab = open_tab("/")
  tab.click("Accept the harmless, repair the rest")
  tab.click("Go to the checklist")
  tab
}

pub fn tick_through(tab: BrowserTab, first: Int, last: Int) {
  for step in first..=last { tab.click("Step {step}") }
}
