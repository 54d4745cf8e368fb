// Reads the links that the switches see.
import ../rules/cables { Port, Wiring }
import ./lines { Line, Listing, Problem, is_headings, meaningful_lines, read_ends }
import ./lldp

pub data Report { wiring: Wiring, problems: List<Problem> }

// `switches` are the plan's names for the switches.
pub fn read_report(text: Str, switches: Set<Text>) -> Report {
  var listing = Listing(), problems = List<Problem>()
  var neighbors: lldp.Table? = none
  for line in whole_lines(text) {
    if lldp.table_begun_by(line.text, neighbors) is some(next) {
      neighbors = next
      continue
    }

    if neighbors is none and is_headings(line.text) { continue }
    {
      (one, other) = if edit neighbors is some(current) {
        current.read_line(line.text) else continue
      } else {
        read_ends(line.text)
      }

      listing.add(as_planned(one, switches), as_planned(other, switches), line.number)
    } catch e {
      problems.push(Problem { line: line.number, message: e.message })
    }
  }

  Report { wiring: listing.wiring, problems }
}

// Joins each row that a table has wrapped, under the number of the line that has its ports. The
// first table's banner is left out too, since it comes before the prompt.
fn whole_lines(text: Str) -> List<Line> {
  var whole = List<Line>(), is_in_table = false, follows_prompt = false
  for line in meaningful_lines(text) {
    is_prompt = lldp.switch_in_prompt(line.text) is not none
    above = copy whole.last()?.text else ""
    if is_prompt and lldp.is_banner(above) {
      whole[whole.size - 1] = line
    } else if is_in_table and not follows_prompt and lldp.is_wrapped_row(above, line.text) {
      whole[whole.size - 1] = Line { number: line.number, text: "{above} {line.text}" }
    } else {
      whole.push(line)
    }

    is_in_table = is_in_table or is_prompt
    follows_prompt = is_prompt
  }

  whole
}

// A switch often reports its neighbor with a domain that the plan leaves off, or the reverse.
fn as_planned(end: Port, switches: Set<Text>) -> Port {
  if switches.has(end.switch) { return end }
  alike = switches.filter(name => {
    end.switch.starts_with("{name}.") or name.starts_with("{end.switch}.")
  })

  if alike.size == 1 { Port { ..end, switch: alike.key_at(0) } } else { end }
}
