// Reads a row that `show lldp neighbors` prints, in Arista's, Cisco's or Junos's columns.
import ./lines { Sighting, Unreadable, port_at, words_of }
import ./names { is_address, split_number }

const capability_codes = ascii_set("BCOPRSTW")
const address_bytes = ascii_set("0123456789abcdefABCDEF.:-")

data Columns { local: Text, neighbor: Text, remote: Text }

pub fn read_row(device: Str, line: Str) -> Sighting {
  words = words_of(line)
  if words.size == 2 { return lines.read_sighting(line) }

  row = junos_columns(line)
    else arista_columns(words)
    else cisco_columns(words)
    else fail Unreadable { message: "This isn't a row of {device}'s table of neighbors." }
  Sighting {
    near: port_at(device, row.local),
    far: port_at(row.neighbor, row.remote),
    naming: if is_address(row.remote) { :address } else { :name },
  }
}

// The column of seconds tells Arista's order from Cisco's.
fn arista_columns(words: [Text]) -> Columns? {
  [local, neighbor, remote, seconds] = words else return none
  if is_number(seconds) and not is_number(remote) {
    Columns { local, neighbor, remote }
  } else {
    none
  }
}

fn cisco_columns(words: [Text]) -> Columns? {
  [neighbor, local, seconds, .., remote] = words else return none
  capabilities = words[3..words.size - 1]
  if not is_number(seconds) or not capabilities.all(is_capability) { return none }
  if capabilities.is_empty() and is_number(remote) { return none }
  Columns { local, neighbor, remote }
}

// Another maker's row has five words too if a port has a space in it, but it has no parent. If it
// has a dash typed into it, its third word is no address.
fn junos_columns(line: Str) -> Columns? {
  [local, parent, chassis, remote, neighbor] = line.words().list() else return none
  if parent != "-" and split_number(parent) is not some(("ae" | "reth", _)) { return none }

  words = words_of(line)
  could_be_other = (arista_columns(words) else cisco_columns(words)) is not none
  has_address = chassis.size >= "0.0.0.0".size and chassis.bytes.all(it => address_bytes.has(it))
  if has_address or not could_be_other { Columns { local, neighbor, remote } } else { none }
}

pub fn is_cisco_row(line: Str) -> Bool { cisco_columns(words_of(line)) is not none }

pub fn is_junos_row(line: Str) -> Bool { junos_columns(line) is not none }

fn is_number(word: Str) -> Bool { word.parse_digits(10) is not none }

// Any other word in this column may be the start of a port's name.
fn is_capability(word: Str) -> Bool {
  word == "N/A" or word.bytes.all(byte => capability_codes.has(byte))
}
