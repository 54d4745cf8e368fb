// Follows a report from line to line: which table each is in, and which hold no link. A table
// doesn't name its own device, so that comes from the prompt above it. lldp.stet reads the rows.
import ./lines {
  Line, Problem, Sighting, Unreadable, is_headings, meaningful_lines, read_sighting, words_of,
}
import ./lldp { is_cisco_row, read_row }
import ./names { device_name }

const filler: List<Text> = [
  "(", "---", "capability codes", "last table change", "number of table", "total entries",
]

// A pager's mark has one of these in it, once its spaces are taken out.
const pager_signs: List<Text> = ["--more--", "---(", "(more", "(end)"]

// What the lines say, each by itself. Sightings are kept by their lines' numbers.
pub data Draft {
  sightings: Map<Size, Sighting> = Map(),
  tabled: Set<Text> = Set(),
  // The line that first has each name for a device.
  first_lines: Map<Text, Size> = Map(),
  problems: List<Problem> = [],
}

pub fn read_lines(text: Str) -> Draft {
  var draft = Draft {}
  var current: Table? = none
  for block in blocks_of(text) {
    for at, line in block.lines {
      if is_spoiled_by_pager(line.text) {
        message = "This line has a pager's mark, such as --More--. Take the mark out."
        draft.problems.push(Problem { line: line.number, message })
      } else if at == 0 and block.prompted is some(name) {
        draft.add_table(device_name(name), line)
        current = table_under(line.text, name, current)
      } else {
        draft.add_link(line, edit current) catch e {
          draft.problems.push(Problem { line: line.number, message: e.message })
        }
      }
    }
  }

  draft
}

fn Draft.add_table(edit self, device: Str, prompt: Line) {
  @tabled.add(device)
  _ = @first_lines.get_or_insert(device, prompt.number)
}

fn Draft.add_link(edit self, line: Line, edit current: Table?) {
  row = if edit current is some(neighbors) {
    neighbors.read_line(line.text) else return
  } else {
    if is_headings(line.text) { return }
    read_sighting(line.text)
  }

  for end in [row.near, row.far] {
    _ = @first_lines.get_or_insert(end.device, line.begun_on else line.number)
  }

  @sightings[line.number] = row
}

// The lines from one prompt to the next. `prompted` is the name in the first of them, or is none
// for the lines above the first prompt.
data Block { prompted: Text? = none, lines: List<Line> = [] }

// Each wrapped row is joined, under the number of the line that has its ports. A banner above a
// prompt is left out, since the first table's would otherwise be taken for a cable.
fn blocks_of(text: Str) -> List<Block> {
  var blocks = List<Block>(), block = Block {}
  for line in meaningful_lines(text) {
    above = copy block.lines.last()?.text else ""
    is_under_row = block.prompted is not none and block.lines.size > 1
    if is_under_row and is_wrapped_row(above, line.text) {
      edit row = block.lines[block.lines.size - 1]
      row = Line { number: line.number, text: "{above} {line.text}", begun_on: row.number }
    } else if device_in_prompt(line.text) is some(name) {
      if is_banner(above) { _ = block.lines.pop() }
      blocks.push(replace(edit block, Block { prompted: name, lines: [line] }))
    } else {
      block.lines.push(line)
    }
  }

  blocks.push(block)
  blocks
}

// Gives "leaf-a1" for "leaf-a1# show lldp neighbors", and for "admin@leaf-a1(config)>".
pub fn device_in_prompt(line: Str) -> Str? {
  mark = try line.bytes.find_where(byte => byte is '#' | '>')
  (prompt, command) = (line[..mark], line[mark + 1..].trim().lower_ascii())
  name = (prompt.cut('@').1 else prompt).cut('(').0
  is_name = not name.is_empty() and words_of(prompt) == [prompt] and not prompt.has(':')
  if is_name and (command.is_empty() or command.starts_with("sh")) { name } else { none }
}

// Junos prints a line such as "{master:0}" above each prompt.
fn is_banner(line: Str) -> Bool {
  line.starts_with("\{") and line.ends_with("}") and words_of(line).size == 1
}

// Cisco gives a long name a line of its own, and puts the rest of its row on the next.
fn is_wrapped_row(first: Str, rest: Str) -> Bool {
  words_of(first).size == 1 and not is_filler(first) and is_cisco_row("{first} {rest}")
}

fn is_filler(line: Str) -> Bool {
  is_banner(line) or filler.any(start => line.lower_ascii().starts_with(start))
}

// Whether a line with a pager's mark could be misread, or be skipped with a row or a prompt in it.
fn is_spoiled_by_pager(line: Str) -> Bool {
  squeezed = line.lower_ascii().replace(" ", "")
  if not pager_signs.any(sign => squeezed.contains(sign)) { return false }

  // A row has a numbered port, and a mark has no number but its percentage.
  has_number = line.words().list().any(word => {
    (word.cut('%').1 else word).bytes.any(byte => byte.is_digit())
  })

  has_number or line.has('#') or line.has('>') or not (is_filler(line) or is_headings(line))
}

// The table under a prompt.
type Table { device: Text, has_begun: Bool = false }

// A switch prints its prompt again after a table, and that doesn't begin another.
fn table_under(prompt: Str, device: Str, current: Table?) -> Table? {
  is_bare = prompt.ends_with("#") or prompt.ends_with(">")
  if is_bare and current?.device == device { current } else { Table { device } }
}

// Returns none for a line that has no link. Only known lines are skipped, since any other might be
// a link, or the next device's prompt.
fn Table.read_line(edit self, line: Str) -> Sighting? {
  if is_filler(line) { return none }
  is_first = not replace(edit @has_begun, true)

  // A lone word, such as "transport", is the name from a row that was cut short.
  if not is_headings(line) or words_of(line).size == 1 { return read_row(@device, line) }
  if is_first { return none }
  fail Unreadable { message: "Each table needs its own prompt, such as leaf-a1# above it." }
}
