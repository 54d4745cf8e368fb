// A list of steps that keeps both rules. The planner may propose any step, and `take_step` decides.
import ./cables { Cable, Port, Wiring }
import ./reach { connected_devices, cuts_nothing_off, is_cut_off }
import ./risks { could_be_needed, has_no_risk, pulling_risks_nothing_unless_needed, risks_nothing }
import ./roles { Roles }
import ./spots { Spot, held_by, net_effect }
import ./steps { Step, have_ends_in_hand, links_after, plugs_in, pulled_from }

pub type Sequence {
  pub readonly roles: Roles,
  pub readonly start: List<Cable>,
  // These may be there too, though none is ever relied on.
  pub readonly unchecked: List<Cable>,
  pub readonly steps: List<Step>,
  // The rest describe the row after the last step.
  pub readonly links: List<Cable>,
  pub readonly filled: Set<Port>,
  pub readonly connected: Set<Text>,
}
  // No port ever holds two cables, and nothing is ever taken out of an empty port.
  claim every done in 0..=@steps.size {
    every end: Port { 0 <= plugs_in(end, @start, @steps[..done]) <= 1 }
  }
  // No step cuts off a device that was connected.
  claim every done in 0..@steps.size {
    cuts_nothing_off(
      @roles,
      links_after(@start, @steps[..done]),
      links_after(@start, @steps[..done + 1]),
    )
  }
  // Nor does it with any of the unchecked cables there.
  claim every done in 0..@steps.size {
    risks_nothing(
      @roles,
      links_after(@start, @steps[..done]),
      links_after(@start, @steps[..done + 1]),
      @unchecked,
    )
  }
  claim have_ends_in_hand(@steps)
  claim every end in @filled {
    @links.any(link => link.has(end)) or pulled_from(end, @steps) is not none
  }
  claim @links == links_after(@start, @steps)
  claim every end: Port {
    plugs_in(end, @start, @steps) == if @filled.has(end) { 1 } else { 0 }
  }
  claim every cable: Cable {
    held_by(@start, :link(cable)) + net_effect(@steps, :link(cable))
      == if @links.has(cable) { 1 } else { 0 }
  }
  claim every device: Text {
    @connected.has(device) == not is_cut_off(device, @roles, @links)
  }
  // A link that's up has its two ports to itself, so unplugging one never disturbs another.
  claim every link in @links { @filled.has(link.a) and @filled.has(link.b) }
  claim every one in @links {
    every other in @links { one == other or not (other.has(one.a) or other.has(one.b)) }
  }

pub fn Sequence.new(roles: Roles, wiring: Wiring, unchecked: [Cable] = []) -> Sequence {
  claim identical(result.roles, roles) and result.start == wiring.cables and result.steps.is_empty()
  claim result.unchecked == unchecked

  var filled = Set<Port>()
  for cable in wiring.cables {
    filled.add(cable.a)
    filled.add(cable.b)
  }

  connected = connected_devices(roles, wiring.cables)
  Sequence {
    roles,
    start: wiring.cables,
    unchecked,
    steps: [],
    links: wiring.cables,
    filled,
    connected,
  }
}

// Whether a port holds a cable whose other end is in the technician's hand.
pub fn Sequence.is_loose(self, end: Port) -> Bool {
  @filled.has(end) and not @links.any(link => link.has(end))
}

// How many of a cable's ends are on connected devices. It can be just one, if the cable is no path.
pub fn Sequence.connected_ends(self, cable: Cable) -> Int {
  [cable.a, cable.b].count(end => @connected.has(end.device))
}

fn Sequence.is_possible(self, step: Step) -> Bool {
  if step.verb == :unplug { return @links.has(step.cable) }
  if @filled.has(step.near()) { return false }
  if step.ends == :both { not @filled.has(step.far()) } else { @is_loose(step.far()) }
}

// Adds the step, unless it can't be done or could cut off a device.
pub fn Sequence.take_step(edit self, step: Step) -> Bool {
  spec after = links_after(old @links, [step])
  spec is_safe = cuts_nothing_off(old @roles, old @links, after)
    and risks_nothing(old @roles, old @links, after, old @unchecked)
  claim result == ((old self).is_possible(step) and is_safe)
  claim if result { @steps == old @steps + [step] } else { identical(self, old self) }
  claim identical(@roles, old @roles) and @start == old @start and @unchecked == old @unchecked

  if not @is_possible(step) { return false }
  links = apply(@links, step)
  connected = connected_devices(@roles, links)
  if not connected.has_all(@connected) { return false }
  if @is_risky(step, links, connected) { return false }

  mark_ports(edit @filled, step)
  @links = links
  @connected = connected
  @steps.push(step)
  true
}

// Whether a step that's safe by the seen cables isn't with some of the unchecked ones. `links` and
// `connected` are as it would leave them.
fn Sequence.is_risky(self, step: Step, links: [Cable], connected: Set<Text>) -> Bool {
  proved require links == links_after(@links, [step]) and cuts_nothing_off(@roles, @links, links)
  proved require @is_possible(step)
  proved require every device in connected { not is_cut_off(device, @roles, links) }
  claim result == not risks_nothing(@roles, @links, links, @unchecked)

  if step.verb == :plug or @unchecked.is_empty() {
    proof has_no_risk(@roles, @links, links, @unchecked)
    return false
  }

  proof pulling_risks_nothing_unless_needed(step.cable, @roles, @links, links, @unchecked)
  could_be_needed(step.cable, @roles, links, @unchecked, connected)
}

// The links that are up after one more step.
pub fn apply(links: [Cable], step: Step) -> List<Cable> {
  claim result == links_after(links, [step])

  if step.verb == :plug { links + [step.cable] } else { links.filter(it => it != step.cable) }
}

fn mark_ports(edit filled: Set<Port>, step: Step) {
  claim every end: Port {
    filled.has(end) == if step.handles(end) { step.verb == :plug } else { (old filled).has(end) }
  }

  for end in [step.cable.a, step.cable.b] {
    if not step.handles(end) { continue }
    if step.verb == :plug { filled.add(end) } else { filled.swap_remove(end) }
  }
}
