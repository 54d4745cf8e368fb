// The repairs that are put off until racks are allowed to be down, and what each takes down.
import ../compare/findings { Finding }
import ../rules/cables { Cable }
import ../rules/reach { connected_switches }
import ../rules/roles { Roles }
import ../rules/sequence { Sequence, apply }
import ../rules/steps { Step }
import ./agenda { steps_for_downtime }

// The switches that go down during some steps, and those of them that don't come back.
pub data Loss { interrupted: List<Text>, stranded: List<Text> }

// One repair may take away the path that spared a switch during another. So there's a loss for
// making this one straight after the checklist, and one for making it after those listed above it.
pub data Downtime { repair: Size, steps: List<Step>, alone: Loss, in_turn: Loss }

data Room { links: List<Cable>, connected: Set<Text> }

pub fn list_downtime(repairs: [Finding], put_off: [Size], end: Sequence) -> List<Downtime> {
  claim result.map(window => window.repair) == put_off

  var windows = List<Downtime>(), room = Room { links: end.links, connected: end.connected }
  for repair in put_off {
    order = steps_for_downtime(repairs[repair])
    var untouched = Room { links: end.links, connected: end.connected }
    alone = untouched.undergo(end.roles, order)
    in_turn = room.undergo(end.roles, order)
    windows.push(Downtime { repair, steps: order, alone, in_turn })
  }

  windows
}

fn Room.undergo(edit self, roles: Roles, order: [Step]) -> Loss {
  before = copy @connected
  var interrupted = Set<Text>(), down = Set<Text>()
  for step in order {
    @links = apply(@links, step)
    @connected = connected_switches(roles, @links)
    down = before.difference(@connected)
    interrupted.add_all(down)
  }

  Loss { interrupted: interrupted.keys().sorted(), stranded: down.keys().sorted() }
}
