// Writes a report, for a row that the page has worked out and no switch has described.
import ../rules/cables { Cable, Port }
import ./lines { assumed_mark }

// A text that reads back as these links, with the same ports assumed and the same tables.
pub fn write_report(links: [Cable], assumed: Set<Port>, tabled: Set<Text>) -> Text {
  var text = ""
  for link in links {
    unsure = [link.a, link.b].filter(end => assumed.has(end))
    if unsure.is_empty() { text.add("{link.label()}\n") }
    for end in unsure {
      text.add("{link.other_end(end).label()} {end.label()}{assumed_mark}\n")
    }
  }

  if not tabled.is_empty() {
    text.add("# These gave tables, so all of their links are above.\n")
  }

  for device in tabled { text.add("{device}#\n") }
  text
}
