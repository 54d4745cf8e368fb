// Reads what `show lldp neighbors` prints, in Arista's, Cisco's or Junos's columns. The table
// doesn't name its own switch, so that comes from the prompt above it.
import ./lines { Sighting, Unreadable, is_headings, port_at, words_of }
import ./names { is_address, split_number }

const filler: List<Text> = [
  "(", "---", "capability codes", "last table change", "number of table", "total entries",
]

// A pager's mark has one of these in it, once its spaces are taken out.
const pager_signs: List<Text> = ["--more--", "---(", "(more", "(end)"]

const capability_codes = ascii_set("BCOPRSTW")
const address_bytes = ascii_set("0123456789abcdefABCDEF.:-")

// Gives "leaf-a1" for "leaf-a1# show lldp neighbors", and for "admin@leaf-a1(config)>".
pub fn switch_in_prompt(line: Str) -> Str? {
  mark = try line.bytes.find_where(byte => byte is '#' | '>')
  (prompt, command) = (line[..mark], line[mark + 1..].trim().lower_ascii())
  name = (prompt.cut('@').1 else prompt).cut('(').0
  is_name = not name.is_empty() and words_of(prompt) == [prompt] and not prompt.has(':')
  if is_name and (command.is_empty() or command.starts_with("sh")) { name } else { none }
}

// Junos prints a line such as "{master:0}" above each prompt.
pub fn is_banner(line: Str) -> Bool {
  line.starts_with("\{") and line.ends_with("}") and words_of(line).size == 1
}

// Cisco gives a long name a line of its own, and puts the rest of its row on the next.
pub fn is_wrapped_row(first: Str, rest: Str) -> Bool {
  words_of(first).size == 1
    and not is_filler(first)
    and cisco_columns(words_of("{first} {rest}")) is not none
}

fn is_filler(line: Str) -> Bool {
  is_banner(line) or filler.any(start => line.lower_ascii().starts_with(start))
}

// Whether a line with a pager's mark could be misread, or be skipped with a row or a prompt in it.
pub fn is_spoiled_by_pager(line: Str) -> Bool {
  squeezed = line.lower_ascii().replace(" ", "")
  if not pager_signs.any(sign => squeezed.contains(sign)) { return false }

  // A row has a numbered port, and a mark has no number but its percentage.
  has_number = line.words().list().any(word => {
    (word.cut('%').1 else word).bytes.any(byte => byte.is_digit())
  })

  has_number or line.has('#') or line.has('>') or not (is_filler(line) or is_headings(line))
}

// The table under a prompt.
pub type Table { pub readonly switch: Text, has_begun: Bool = false }

// A switch prints its prompt again after a table, and that doesn't begin another.
pub fn table_begun_by(line: Str, current: Table?) -> Table? {
  switch = try switch_in_prompt(line)
  is_bare = line.ends_with("#") or line.ends_with(">")
  if is_bare and current?.switch == switch { current } else { Table { switch } }
}

// Returns none for a line that has no link. Only known lines are skipped, since any other might be
// a link, or the next switch's prompt.
pub fn Table.read_line(edit self, line: Str) -> Sighting? {
  if is_filler(line) { return none }
  is_first = not replace(edit @has_begun, true)

  // A lone word, such as "transport", is the name from a row that was cut short.
  if not is_headings(line) or words_of(line).size == 1 { return read_row(@switch, line) }
  if is_first { return none }
  fail Unreadable { message: "Each table needs its own prompt, such as leaf-a1# above it." }
}

data Columns { local: Text, neighbor: Text, remote: Text }

fn read_row(switch: Str, line: Str) -> Sighting {
  words = words_of(line)
  if words.size == 2 { return lines.read_sighting(line) }

  row = junos_columns(line)
    else arista_columns(words)
    else cisco_columns(words)
    else fail Unreadable { message: "This isn't a row of {switch}'s table of neighbors." }
  Sighting {
    near: port_at(switch, row.local),
    far: port_at(row.neighbor, row.remote),
    naming: if is_address(row.remote) { :address } else { :name },
  }
}

// The column of seconds tells Arista's order from Cisco's.
fn arista_columns(words: [Text]) -> Columns? {
  [local, neighbor, remote, seconds] = words else return none
  if is_number(seconds) and not is_number(remote) {
    Columns { local, neighbor, remote }
  } else {
    none
  }
}

fn cisco_columns(words: [Text]) -> Columns? {
  [neighbor, local, seconds, .., remote] = words else return none
  capabilities = words[3..words.size - 1]
  if not is_number(seconds) or not capabilities.all(is_capability) { return none }
  if capabilities.is_empty() and is_number(remote) { return none }
  Columns { local, neighbor, remote }
}

// Another maker's row has five words too if a port has a space in it, but it has no parent. If it
// has a dash typed into it, its third word is no address.
fn junos_columns(line: Str) -> Columns? {
  [local, parent, chassis, remote, neighbor] = line.words().list() else return none
  if parent != "-" and split_number(parent) is not some(("ae" | "reth", _)) { return none }

  words = words_of(line)
  could_be_other = (arista_columns(words) else cisco_columns(words)) is not none
  has_address = chassis.size >= "0.0.0.0".size and chassis.bytes.all(it => address_bytes.has(it))
  if has_address or not could_be_other { Columns { local, neighbor, remote } } else { none }
}

pub fn is_junos_row(line: Str) -> Bool { junos_columns(line) is not none }

fn is_number(word: Str) -> Bool { word.parse_digits(10) is not none }

// Any other word in this column may be the start of a port's name.
fn is_capability(word: Str) -> Bool {
  word == "N/A" or word.bytes.all(byte => capability_codes.has(byte))
}
