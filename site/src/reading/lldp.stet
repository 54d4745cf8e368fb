// Reads what `show lldp neighbors` prints, in the two usual orders of its columns. The table
// doesn't name its own switch, so that comes from the prompt above it.
import ../rules/cables { Port }
import ./lines { Unreadable, is_headings, port_at, words_of }

const filler: List<Text> = [
  "(", "---", "capability codes", "last table change", "number of table", "total entries",
]

const capability_codes = ascii_set("BCOPRSTW")

// Gives "leaf-a1" for "leaf-a1# show lldp neighbors", and for "admin@leaf-a1(config)>".
pub fn switch_in_prompt(line: Str) -> Str? {
  mark = try line.bytes.find_where(byte => byte is '#' | '>')
  (prompt, command) = (line[..mark], line[mark + 1..].trim().lower_ascii())
  name = (prompt.cut('@').1 else prompt).cut('(').0
  is_name = not name.is_empty() and words_of(prompt) == [prompt] and not prompt.has(':')
  if is_name and (command.is_empty() or command.starts_with("sh")) { name } else { none }
}

// The table under a prompt.
pub type Table { switch: Text, has_begun: Bool = false }

// A switch prints its prompt again after a table, and that doesn't begin another.
pub fn table_begun_by(line: Str, current: Table?) -> Table? {
  switch = try switch_in_prompt(line)
  is_bare = line.ends_with("#") or line.ends_with(">")
  if is_bare and current?.switch == switch { current } else { Table { switch } }
}

// Returns none for a line that has no link. Only known lines are skipped, since any other might be
// a link, or the next switch's prompt.
pub fn Table.read_line(edit self, line: Str) -> (Port, Port)? {
  if filler.any(start => line.lower_ascii().starts_with(start)) { return none }
  is_first = not replace(edit @has_begun, true)
  if not is_headings(line) { return read_row(@switch, line) }
  if is_first { return none }
  fail Unreadable { message: "Each table needs its own prompt, such as leaf-a1# above it." }
}

// The column of seconds tells the two orders apart.
fn read_row(switch: Str, line: Str) -> (Port, Port) {
  words = words_of(line)
  match words {
    [_, _] => lines.read_ends(line)
    [local, neighbor, remote, seconds] if is_number(seconds) and not is_number(remote) =>
      (port_at(switch, local), port_at(neighbor, remote))
    [neighbor, local, seconds, remote] if is_number(seconds) and not is_number(remote) =>
      (port_at(switch, local), port_at(neighbor, remote))
    [neighbor, local, seconds, _, .., remote]
      if is_number(seconds) and words[3..words.size - 1].all(is_capability) =>
        (port_at(switch, local), port_at(neighbor, remote))
    else => fail Unreadable { message: "This isn't a row of {switch}'s table of neighbors." }
  }
}

fn is_number(word: Str) -> Bool { word.parse_digits(10) is not none }

// Any other word in this column may be the start of a port's name.
fn is_capability(word: Str) -> Bool {
  word == "N/A" or word.bytes.all(byte => capability_codes.has(byte))
}
