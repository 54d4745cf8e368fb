// Writes accepted differences into the plan's own text, and leaves every other line as it was.
import ../compare/changes { Change }
import ../rules/cables { Cable, Port }
import ./lines
import ./plan_text { unknown_names }

pub fn revise(plan_text: Str, accepted: [Change]) -> Text {
  if accepted.is_empty() { return plan_text }

  by_cable = Map.of(accepted, change => (change.planned(), change))
  var revised = lines.as_pasted(plan_text).lines().map(line => Text(line))
  for line in lines.meaningful_lines(plan_text) {
    // A line such as "core: spine-1" isn't a cable.
    (first, second) = lines.read_ends(line.text) catch _ { continue }
    cable = Cable.between(first, second) else continue
    change = by_cable.get(some(cable)) else continue
    revised[line.number - 1] = rewrite(revised[line.number - 1], first, change)
  }

  for change in accepted {
    if change is :unplanned(cable) { revised.push("{cable.label()}  # Accepted as found") }
  }

  // A device that has lost its last cable can't be named any more.
  for number, gone in unknown_names(revised.join("\n")) {
    revised[number - 1] = strike(revised[number - 1], gone)
  }

  ending = if plan_text.contains("\r\n") { "\r\n" } else { "\n" }
  revised.join(ending) + ending
}

fn strike(line: Str, gone: [Text]) -> Text {
  (content, comment) = lines.cut_comment(line)
  (heading, rest) = content.cut(':')
  words = lines.words_of((rest else "").replace("\u{a0}", " ")).filter(word => not gone.has(word))
  parts: List<Text> = [(["{heading}:"] + words).join(" "), comment, "# Dropped: {gone.join(" ")}"]
  parts.filter(part => not part.is_empty()).join("  ")
}

// The new line keeps the old one's direction, columns and comment.
fn rewrite(line: Str, first: Port, change: Change) -> Text {
  cable = change.seen() else return "# Dropped: {line}"
  near = [cable.a, cable.b].first_where(end => end == first)
    else [cable.a, cable.b].first_where(end => end.device == first.device)
    else if change.as_move() is some(move) { move.seen } else { cable.a }
  far = cable.other_end(near)

  (content, comment) = lines.cut_comment(line)
  separator = [",", ";", "\t"].first_where(it => content.trim().contains(it)) else " "
  cells: List<Text> = if lines.words_of(content).size == 4 {
    [near.device, near.name, far.device, far.name]
  } else {
    [near.label(), far.label()]
  }

  if comment.is_empty() { cells.join(separator) } else { "{cells.join(separator)}  {comment}" }
}
