// A plan and a switch seldom spell a port alike. Every name is brought to one spelling here, or
// one port could pass for two.
import ../rules/cables { Port }

const longest_range = 512
const port_punctuation = ascii_set("/:._-")

table short_form(kind: Str) -> Str {
  "ethernet" or "eth" or "et"                  => "Eth"
  "gigabitethernet" or "gige" or "gig" or "gi" => "Gi"
  "tengigabitethernet" or "tengige" or "ten" or "te" => "Te"
  "twentyfivegige" or "twe" or "tf"            => "Twe"
  "fortygigabitethernet" or "fortygige" or "fo" => "Fo"
  "hundredgigabitethernet" or "hundredgige" or "hu" => "Hu"
  "management" or "mgmt" or "ma"               => "Mgmt"
  // These stay in lower case, as they are in the names of saved decisions.
  "fastethernet"                               => "fa"
  "twogigabitethernet"                         => "tw"
  "fivegigabitethernet"                        => "fi"
  "fiftygige"                                  => "fif"
  "twohundredgige"                             => "th"
  "fourhundredgige" or "fou"                   => "fh"
  else                                         => kind
}

pub fn device_name(text: Str) -> Text { text.lower_ascii() }

// Returns none unless the port has a number or is an address, which keeps prose from being read as
// cables.
pub fn read_port(device: Str, name: Str) -> Port? {
  if device.is_empty() or device.has(':') { return none }
  lower = name.lower_ascii()
  if is_address(name) { return Port { device: device_name(device), name: lower } }

  first_digit = try name.bytes.find_where(byte => byte.is_digit())
  kind = short_form(lower[..first_digit])
  Port { device: device_name(device), name: kind + without_leading_zeros(lower[first_digit..]) }
}

// Whether a word is a MAC address, as in 3cec.ef12.34a1, 3c:ec:ef:12:34:a1 or 3c-ec-ef-12-34-a1.
pub fn is_address(word: Str) -> Bool {
  ".:-".bytes.any(separator => {
    groups = word.split(separator).list()
    groups.size is 2 | 3 | 6
      and groups.all(it => it.size * groups.size == 12 and it.parse_digits(16) is not none)
  })
}

// Before edition 5, an address lost its zeros as a port's number does. It's still spelled so in the
// names of saved decisions, and in the plans and reports that the page wrote then.
pub fn without_zeros(end: Port) -> Port { Port { ..end, name: without_leading_zeros(end.name) } }

fn without_leading_zeros(text: Str) -> Text {
  var kept = List<u8>()
  for at, byte in text.bytes {
    starts_number = not (kept.last()?.is_digit() else false)
    has_digit_after = text.bytes.get(at + 1)?.is_digit() else false
    if not (byte == '0' and starts_number and has_digit_after) { kept.push(byte) }
  }

  kept.utf8_lossy()
}

// Splits "Eth1/12" into "Eth1/" and 12.
pub fn split_number(name: Str) -> (Str, Int)? {
  start = name.bytes.find_last_where(byte => not byte.is_digit()).map(at => at + 1) else 0
  (name[..start], try name[start..].parse_digits(10))
}

// Gives the names that "Eth49-52" stands for, or none if it runs backward or is absurdly long. A
// range that's written another way is none too, since it would pass for the name of one port.
pub fn expand_range(name: Str) -> List<Text>? {
  is_plain =
    name.lower_ascii().bytes.all(it => it is 'a'..='z' | '0'..='9' or port_punctuation.has(it))
  if not is_plain or name.contains("..") { return none }

  (head, some(tail)) = name.cut_last('-') else return [name]
  (stem, first) = split_number(head) else return [name]
  last = try tail.parse_digits(10)
  if last < first or last - first >= longest_range { return none }
  List.filled_by(last - first + 1, offset => "{stem}{first + offset}")
}

// A pattern may have one `*`, which stands for anything.
pub fn matches(pattern: Str, device: Str) -> Bool {
  (head, some(tail)) = pattern.cut('*') else return pattern == device
  device.strip_prefix(head)?.ends_with(tail) else false
}
