// Reads the plan: its cables, and the lines that describe the row, such as "core: spine-1".
import ../rules/cables { Port }
import ../rules/plan { Plan }
import ./lines { Line, Listing, Problem, Unreadable }
import ./names

pub data Reading { plan: Plan, problems: List<Problem> }

type Topic = rack(Text) | core | host | management | spare | equivalent
data Note { line: Size, topic: Topic, words: List<Text> }

// `unplanned` are the devices that only the report has. The core, host and management lines cover
// them too.
pub fn read_plan(text: Str, unplanned: [Text] = []) -> Reading {
  var listing = Listing(), notes = List<Note>(), problems = List<Problem>()
  for line in lines.meaningful_lines(text) {
    if lines.is_headings(line.text) { continue }
    if read_note(line) is some(note) {
      notes.push(note)
      continue
    }

    {
      refuse_cramped_note(line)
      (one, other) = lines.read_ends(line.text)
      listing.add(one, other, line.number)
    } catch e {
      problems.push(Problem { line: line.number, message: e.message })
    }
  }

  // Racks go first, since one may hold a device that has no cables. Hosts go last, since they're
  // checked against the whole core.
  notes.sort_by(note => (note.topic is not :rack(_), note.topic is :host))
  var plan = Plan { wiring: listing.wiring, has_host_line: notes.any(note => note.topic is :host) }
  for note in notes {
    apply_note(edit plan, note, unplanned) catch e {
      problems.push(Problem { line: note.line, message: e.message })
    }
  }

  Reading { plan, problems: problems.sorted_by(problem => problem.line) }
}

// For each line that has any, the words that the reader would refuse for matching no device.
pub fn unknown_names(text: Str) -> Map<Size, List<Text>> {
  notes = lines.meaningful_lines(text).filter_map(read_note)
  var known = read_plan(text).plan.wiring.devices(), found = Map<Size, List<Text>>()
  for note in notes.sorted_by(note => note.topic is not :rack(_)) {
    // A rack brings in any device that it names in full.
    brought = note.words.filter(word => note.topic is :rack(_) and not word.has('*'))
    unknown = note.words.filter(word => {
      pattern = names.device_name(word.cut(':').0)
      not brought.has(word) and not known.any(device => names.matches(pattern, device))
    })

    if not unknown.is_empty() { found[note.line] = unknown }
    known.extend(brought.map(word => names.device_name(word)))
  }

  found
}

// The space after the colon tells a note from a cable on a device that's named "core".
fn read_note(line: Line) -> Note? {
  (heading, some(rest)) = line.text.cut(':') else return none
  if not (rest.bytes.first()?.is_space() else true) { return none }
  topic: Topic = match heading.lower_ascii() {
    "core" => :core
    "host" => :host
    "management" => :management
    "spare" => :spare
    "equivalent" => :equivalent
    else => {
      if not heading.lower_ascii().starts_with("rack ") { return none }
      :rack(heading["rack ".size..].trim())
    }
  }

  Note { line: line.number, topic, words: lines.words_of(rest) }
}

// "spare:spine-1:Eth11 leaf-a1:Eth52" would pass for a cable from a device that's named "spare".
fn refuse_cramped_note(line: Line) {
  (heading, some(rest)) = lines.words_of(line.text)[0].cut(':') else return
  if heading.lower_ascii() is "management" | "spare" | "equivalent" and rest.has(':') {
    fail Unreadable { message: "Put a space after “{heading}:”." }
  }
}

fn apply_note(edit plan: Plan, note: Note, unplanned: [Text]) {
  known = plan.devices()
  match note.topic {
    :rack(rack) => for word in note.words { put_in_rack(edit plan, word, rack, known) }
    :core => for word in note.words {
      for switch in devices_named(word, known, unplanned) {
        if not plan.core.has(switch) { plan.core.push(switch) }
      }
    }
    :host => for word in note.words { add_hosts(edit plan, devices_named(word, known, unplanned)) }
    :management => for word in note.words {
      if word.has(':') {
        plan.management_ports.extend(ports_named([word], known, unplanned))
      } else {
        plan.management_switches.extend(devices_named(word, known, unplanned))
      }
    }
    :spare => plan.spares.extend(ports_named(note.words, known))
    :equivalent => plan.equivalents.push(Set.of(ports_named(note.words, known)))
  }
}

fn add_hosts(edit plan: Plan, devices: [Text]) {
  for device in devices {
    if plan.core.has(device) {
      fail Unreadable { message: "{device} is in the core, so it can't be a host." }
    }

    plan.hosts.add(device)
  }
}

fn put_in_rack(edit plan: Plan, word: Str, rack: Str, known: Set<Text>) {
  if word.has(':') {
    fail Unreadable { message: "A rack lists switches, and “{word}” is a port." }
  }

  devices: List<Text> = if word.has('*') {
    planned_devices_named(word, known)
  } else {
    [names.device_name(word)]
  }

  for device in devices {
    if plan.racks.get(device) is some(other) and other != rack {
      fail Unreadable { message: "{device} is already in rack {other}." }
    }

    plan.racks[device] = rack
  }
}

// A misspelled core switch would make its racks look cut off already, so a name has to be known.
fn planned_devices_named(pattern: Str, known: Set<Text>) -> List<Text> {
  found = known.keys().filter(device => names.matches(names.device_name(pattern), device))
  if found.is_empty() {
    fail Unreadable { message: "No cable or rack in the plan has a switch named “{pattern}”." }
  }

  found
}

// An unplanned device is known only by the name that it reports, which may have a domain.
fn devices_named(word: Str, known: Set<Text>, unplanned: [Text]) -> List<Text> {
  if not word.has('*') { return planned_devices_named(word, known) }
  pattern = names.device_name(word)
  planned_devices_named(word, known) + unplanned.filter(device => {
    names.matches(pattern, device) or names.matches(pattern, device.cut('.').0)
  })
}

fn ports_named(words: [Text], known: Set<Text>, unplanned: [Text] = []) -> List<Port> {
  var ports = List<Port>()
  for word in words {
    (pattern, some(range)) = word.cut(':') else fail lines.not_a_port(word)
    port_names = names.expand_range(range)
      else fail Unreadable { message: "“{range}” isn't a range of ports, such as Eth49-52." }
    for device in devices_named(pattern, known, unplanned) {
      for name in port_names { ports.push(lines.port_at(device, name)) }
    }
  }

  ports
}
