// Reads the links that the switches see.
import ../rules/cables { Cable, Port, Wiring }
import ../rules/plan { Plan }
import ./addresses { Answer, name_ports }
import ./devices { Devices, match_devices }
import ./lines { Line, Listing, Problem, Sighting, Unreadable, is_headings, meaningful_lines }
import ./lldp
import ./names { switch_name, without_zeros }

// `tabled` are the devices that have a prompt, with or without any rows under it.
pub data Report { wiring: Wiring, assumed: Set<Port>, tabled: Set<Text>, problems: List<Problem> }

// What the lines say, each by itself. Sightings are kept by their lines' numbers.
pub data Draft {
  sightings: Map<Size, Sighting> = Map(),
  tabled: Set<Text> = Set(),
  // The line that first has each name for a device.
  first_lines: Map<Text, Size> = Map(),
  problems: List<Problem> = [],
}

pub fn read_report(text: Str, plan: Plan) -> Report {
  draft = read_draft(text, plan)
  draft.finish(name_ports(Set.of(draft.sightings.values()), plan.wiring))
}

// The report in the plan's names, with its addresses still as they were written.
pub fn read_draft(text: Str, plan: Plan) -> Draft { read_lines(text).with_names_of(plan) }

// A text that reads back as these links, with the same ports assumed and the same tables.
pub fn write_report(links: [Cable], assumed: Set<Port>, tabled: Set<Text>) -> Text {
  var text = ""
  for link in links {
    unsure = [link.a, link.b].filter(end => assumed.has(end))
    if unsure.is_empty() { text.add("{link.label()}\n") }
    for end in unsure {
      text.add("{link.other_end(end).label()} {end.label()}{lines.assumed_mark}\n")
    }
  }

  if not tabled.is_empty() {
    text.add("# These gave tables, so all of their links are above.\n")
  }

  for switch in tabled { text.add("{switch}#\n") }
  text
}

fn read_lines(text: Str) -> Draft {
  var draft = Draft {}
  var neighbors: lldp.Table? = none
  for line in whole_lines(text) {
    if lldp.is_spoiled_by_pager(line.text) {
      message = "This line has a pager's mark, such as --More--. Take the mark out."
      draft.problems.push(Problem { line: line.number, message })
      continue
    }

    if lldp.table_begun_by(line.text, neighbors) is some(next) {
      draft.tabled.add(switch_name(next.switch))
      _ = draft.first_lines.get_or_insert(switch_name(next.switch), line.number)
      neighbors = next
      continue
    }

    if neighbors is none and is_headings(line.text) { continue }
    {
      row = if edit neighbors is some(current) {
        current.read_line(line.text) else continue
      } else {
        lines.read_sighting(line.text)
      }

      for end in [row.near, row.far] {
        _ = draft.first_lines.get_or_insert(end.switch, line.begun_on else line.number)
      }

      draft.sightings[line.number] = row
    } catch e {
      draft.problems.push(Problem { line: line.number, message: e.message })
    }
  }

  draft
}

// The same draft, with the plan's names for its devices and ports. The links of a name that's
// refused are left out, or each could be a problem too.
fn Draft.with_names_of(self, plan: Plan) -> Draft {
  Devices { by_name, problems } = match_devices(@first_lines, plan.switches())
  var draft = Draft {
    tabled: Set.of(@tabled.keys().filter_map(name => copy by_name.get(name))),
    problems: @problems + problems,
  }

  ports = plan.wiring.cables.flat_map(cable => [cable.a, cable.b]).group_by(without_zeros)
  for line, row in @sightings {
    near = Port { ..row.near, switch: by_name.get(row.near.switch) else continue }
    far = Port { ..row.far, switch: by_name.get(row.far.switch) else continue }
    draft.sightings[line] = Sighting {
      ..row,
      near: as_planned(near, ports),
      far: as_planned(far, ports),
    }
  }

  draft
}

// One text may have an address in full, and the other have it without its zeros.
fn as_planned(end: Port, planned: Map<Port, List<Port>>) -> Port {
  alike = planned.get(without_zeros(end)) else return end
  alike.first_where(it => it == without_zeros(end) or end == without_zeros(it)) else end
}

// An address that has no answer is taken for its port's name.
pub fn Draft.finish(self, answers: Map<Sighting, Answer>) -> Report {
  var listing = Listing(), assumed = Set<Port>(), problems = @problems
  for line, row in @sightings {
    answer = answers.get(row) else Answer.named(row.far)
    if answer is :assumed(far) { assumed.add(far) }
    listing.add(row.near, far_port(row, answer), line) catch e {
      problems.push(Problem { line, message: e.message })
    }
  }

  Report {
    wiring: listing.wiring,
    assumed,
    tabled: @tabled,
    problems: problems.sorted_by(problem => problem.line),
  }
}

fn far_port(row: Sighting, answer: Answer) -> Port {
  trouble = match answer {
    :named(far) | :assumed(far) => return far
    :nameless => "The plan doesn't tell which of {row.far.switch}'s ports this is."
    :contested(far) => "This row and another would both be {far.label()}."
  }

  fail Unreadable { message: "{trouble} Write the port in, in place of its address." }
}

// Joins each row that a table has wrapped, under the number of the line that has its ports. The
// first table's banner is left out too, since it comes before the prompt.
fn whole_lines(text: Str) -> List<Line> {
  var whole = List<Line>(), is_in_table = false, follows_prompt = false
  for line in meaningful_lines(text) {
    is_prompt = lldp.switch_in_prompt(line.text) is not none
    above = copy whole.last()?.text else ""
    if is_prompt and lldp.is_banner(above) {
      whole[whole.size - 1] = line
    } else if is_in_table and not follows_prompt and lldp.is_wrapped_row(above, line.text) {
      edit row = whole[whole.size - 1]
      row = Line { number: line.number, text: "{above} {line.text}", begun_on: row.number }
    } else {
      whole.push(line)
    }

    is_in_table = is_in_table or is_prompt
    follows_prompt = is_prompt
  }

  whole
}
