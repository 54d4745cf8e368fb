// Short ways to write texts, ports and cables in tests.
import ./cables { Cable, Port, Wiring }

// A slash with spaces round it separates lines.
pub fn pasted(text: Str) -> Text { text.replace(" / ", "\n") }

pub fn port_of(text: Str) -> Port {
  (device, some(name)) = text.cut(':') else panic("a port is written switch:name")
  Port { device, name }
}

pub fn cable_of(text: Str) -> Cable {
  (one, some(other)) = text.cut(' ') else panic("a cable has two ports")
  Cable.between(port_of(one), port_of(other)) else panic("a cable's ports differ")
}

pub fn wiring_of(lines: [Str]) -> Wiring {
  var wiring = Wiring()
  for line in lines {
    if not wiring.add(cable_of(line)) { panic("a port is used twice") }
  }

  wiring
}
