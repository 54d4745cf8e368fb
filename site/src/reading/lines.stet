// What the plan and the report have in common: lines that each name a cable.
import ../rules/cables { Cable, Port, Wiring }
import ./names { read_port }

// Lines count from 1.
pub data Problem { line: Size, message: Text }

pub data Unreadable { message: Text }

// A row that a table has wrapped is `begun_on` an earlier line.
pub data Line { number: Size, text: Text, begun_on: Size? = none }

// How a line of the report gives the neighbor's port. Keeping the work writes each assumption down,
// since an address might be read another way once cables have moved.
pub type Naming = name | address | assumption

pub const assumed_mark = " (assumed)"

// A link as one line of the report has it.
pub data Sighting { near: Port, far: Port, naming: Naming = :name }

pub fn Sighting.outward(self) -> (Text, Text) { (@near.device, @far.device) }

pub fn Sighting.inward(self) -> (Text, Text) { (@far.device, @near.device) }

const arrows: List<Text> = ["-", "--", "->", "<-", "<->", "=>", "→", "↔"]

// Splits a line at its comment. A `#` inside a word, as in a switch's prompt, doesn't start one.
pub fn cut_comment(line: Str) -> (Str, Str) {
  for at, byte in line.bytes {
    if byte == '#' and (at == 0 or line[at - 1].is_space()) { return (line[..at], line[at..]) }
  }

  (line, "")
}

// A lone carriage return ends a line when it's pasted, but is still there in a file that's opened.
pub fn as_pasted(text: Str) -> Text {
  text.split_text("\r\n").list().map(part => part.replace("\r", "\n")).join("\r\n")
}

// Leaves out comments and blank lines.
pub fn meaningful_lines(text: Str) -> List<Line> {
  var lines = List<Line>()
  for index, line in as_pasted(text).lines() {
    content = cut_comment(line).0.replace("\u{feff}", "").replace("\u{a0}", " ")
    if words_of(content).is_empty() { continue }
    lines.push(Line { number: index + 1, text: content.trim() })
  }

  lines
}

// Whether a line looks like the first row of a spreadsheet or a table.
pub fn is_headings(line: Str) -> Bool {
  lower = line.lower_ascii()
  names_a_port = lower.contains("port") or lower.contains("interface")
  names_a_port and not line.has(':') and not line.bytes.any(byte => byte.is_digit())
}

pub fn words_of(line: Str) -> List<Text> {
  spaced = line.replace(",", " ").replace(";", " ").replace("\"", " ")
  var words = List<Text>()
  for word in spaced.words() {
    if not arrows.has(word) { words.push(word) }
  }

  words
}

// Reads "spine-1:Eth1 leaf-a1:Eth49", or the same in four columns.
pub fn read_ends(line: Str) -> (Port, Port) {
  match words_of(line) {
    [one, other] => (joined_port(one), joined_port(other))
    [device, name, other, other_name] => (port_at(device, name), port_at(other, other_name))
    else => fail Unreadable { message: "A cable is two ports, as in spine-1:Eth1 leaf-a1:Eth49." }
  }
}

pub fn read_sighting(line: Str) -> Sighting {
  marked = line.strip_suffix(assumed_mark)
  (near, far) = read_ends(marked else line)
  Sighting { near, far, naming: if marked is none { :name } else { :assumption } }
}

fn joined_port(word: Str) -> Port {
  (device, name) = word.cut(':')
  read_port(device, name else "") else fail not_a_port(word)
}

pub fn port_at(device: Str, name: Str) -> Port {
  read_port(device, name) else fail not_a_port("{device} {name}")
}

pub fn not_a_port(text: Str) -> Unreadable {
  Unreadable { message: "“{text}” isn't a switch and a numbered port, such as leaf-a1:Eth49." }
}

// The cables read so far, and the line that each first came from.
pub type Listing { pub readonly wiring: Wiring = Wiring(), first_lines: Map<Cable, Size> = Map() }

pub fn Listing.new() -> Listing { Listing {} }

// A cable may be listed twice, since the devices at both of its ends report it.
pub fn Listing.add(edit self, one: Port, other: Port, line: Size) {
  cable = Cable.between(one, other)
    else fail Unreadable { message: "A cable can't have both ends in {one.label()}." }
  if @wiring.has(cable) { return }

  for end in [one, other] {
    held = @wiring.cable_in(end) else continue
    source = "to {held.other_end(end).label()}, on line {@first_lines[held]}"
    fail Unreadable { message: "{end.label()} already has a cable {source}." }
  }

  if @wiring.add(cable) { @first_lines[cable] = line }
}
