// Which of the page's screens is showing.
import ../state

pub table Screen | label: Str {
  paste          | "Paste"
  decide         | "Decide"
}

pub var shown: Screen = if state.surveyed.is_complete() { :decide } else { :paste }

pub fn show(screen: Screen) { @shown = screen }
