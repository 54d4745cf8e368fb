// Reads what `show lldp neighbors` prints, in the two usual orders of its columns. The table
// doesn't name its own switch, so that comes from the prompt above it.
import ../rules/cables { Port }
import ./lines { Unreadable, port_at, words_of }

const filler: List<Text> = [
  "(", "---", "capability codes", "last table change", "number of table", "total entries",
]

// Gives "leaf-a1" for "leaf-a1# show lldp neighbors".
pub fn switch_in_prompt(line: Str) -> Str? {
  mark = try line.bytes.find_where(byte => byte is '#' | '>')
  (name, command) = (line[..mark], line[mark + 1..].trim().lower_ascii())
  is_name = not name.is_empty() and words_of(name) == [name] and not name.has(':')
  if is_name and (command.is_empty() or command.starts_with("sh")) { name } else { none }
}

// Only known lines are skipped, since any other might be a link.
pub fn is_filler(line: Str) -> Bool { filler.any(start => line.lower_ascii().starts_with(start)) }

// The column of seconds tells the two orders apart.
pub fn read_row(switch: Str, line: Str) -> (Port, Port) {
  match words_of(line) {
    [_, _] => lines.read_ends(line)
    [local, neighbor, remote, seconds] if is_number(seconds) and not is_number(remote) =>
      (port_at(switch, local), port_at(neighbor, remote))
    [neighbor, local, seconds, remote] if is_number(seconds) and not is_number(remote) =>
      (port_at(switch, local), port_at(neighbor, remote))
    [neighbor, local, seconds, _, .., remote] if is_number(seconds) =>
      (port_at(switch, local), port_at(neighbor, remote))
    else => fail Unreadable { message: "This isn't a row of {switch}'s table of neighbors." }
  }
}

fn is_number(word: Str) -> Bool { word.parse_digits(10) is not none }
