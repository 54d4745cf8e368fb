// Which of the page's screens is showing.
import ../state

pub table Screen | label: Str {
  paste          | "Paste"
  decide         | "Decide"
  repair         | "Repair"
  record         | "Record"
}

// After a reload, the page opens where the work is.
pub var shown: Screen = if state.is_locked {
  :repair
} else if state.surveyed.is_complete() {
  :decide
} else {
  :paste
}

pub fn show(screen: Screen) { @shown = screen }
