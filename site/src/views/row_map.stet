// The picture of the row, with its racks, devices and cables.
import browser
import extra/zoomable { Zoom, Zoomable }
import ../drawing/close_up { Frame, zoom_to }
import ../drawing/layout { Chassis, Rack, Socket, lay_out }
import ../drawing/scene { Health, Scene, Wire }
import ../rules/cables { Port }
import ../state

const server_height = 17

live picture = lay_out(state.surveyed.plan, state.surveyed.seen)
live spares = Set.of(state.surveyed.plan.usable_spares())

// The children go below the picture.
pub view RowMap(scene: Scene, children: view()) {
  live by_port = scene.by_port()
  live has_core = not state.surveyed.plan.core.is_empty()
  live next_step = scene.next_step
  var zoom = Zoom()
  var frame: Frame? = none
  live most_zoom = max(16.0, 2.0 * (@frame?.reading_scale(@picture) else 1.0))

  fn measure(element: Element) {
    ResizeObserver(entries => {
      box = entries[0].content_rect
      footer = F64(element.client_height) - box.height

      // The picture has no size while the checklist is being printed.
      if box.width > 0.0 and box.height > 0.0 {
        @frame = Frame { width: box.width, height: box.height, footer }
      }
    }).observe(element)
  }

  task follow_step {
    restart on @next_step, @frame

    if @next_step is some(step) and @frame is some(frame) { @zoom = zoom_to(@picture, frame, step) }
  }

  <figure class="map dark screen-only" class.has-focus={scene.wires.any(wire => wire.is_lit)}>
    <Zoomable label="The row" zoom={edit @zoom} most={@most_zoom}>
      <svg
        viewBox="0 0 {@picture.width} {@picture.height}"
        role="img"
        aria-label="Racks and cables"
        class.no-core={not @has_core}
        class.close-up={@zoom.scale >= 2.0}
        on.mount={measure(element)}
      >
        for chassis in @picture.core { <Device chassis={chassis} health={:up}/> }
        for at, rack in @picture.racks key at {
          <Cabinet rack={rack} health={if @has_core { scene.health_of(rack) } else { none }}/>
          for chassis in rack.devices {
            <Device
              chassis={chassis}
              health={if @has_core { scene.health_of_device(chassis.name) } else { none }}
            />
          }
        }
        for end, socket in @picture.sockets key end.label() {
          <Jack end={end} socket={socket} wire={@by_port.get(end)}/>
        }
        for wire in scene.wires key wire.cable.label() { <Cord wire={wire}/> }
        for end in scene.loose key end.label() { <LooseEnd end={end} wire={@by_port.get(end)}/> }
        // These are drawn again on top, since a rack's cables would hide their numbers.
        if @next_step is some(step) {
          for end in [step.near(), step.far()] key end.label() {
            <Callout end={end} is_handled={step.handles(end)}/>
          }
        }
      </svg>
    </Zoomable>
    <figcaption>children()</figcaption>
  </figure>
}

view Cabinet(rack: Rack, health: Health?) {
  live area = rack.area
  live first_server = (rack.devices.last()?.area.bottom() else rack.area.y) + 12

  <g class="rack health-{health?.name else "unknown"}">
    <rect class="frame" x={@area.x} y={@area.y} width={@area.width} height={@area.height} rx="6"/>
    for slot in 1..=min((@area.bottom() - @first_server) / server_height, 8) {
      y = @area.bottom() - 4 - slot * server_height
      <rect class="server" x={@area.x + 7} y={y} width={@area.width - 14} height="13" rx="2"/>
      <circle class="lamp" cx={@area.x + @area.width - 16} cy={y + 6} r="2"/>
    }
    <text class="rack-name" x={@area.center()} y={@area.bottom() + 20}>{rack.name}</text>
    <text class="health" x={@area.center()} y={@area.bottom() + 36}>{health?.label else ""}</text>
  </g>
}

view Device(chassis: Chassis, health: Health?) {
  live area = chassis.area

  <g class="switch" class.off={health == :down} class.unsure={health == :unsure}>
    if health is some(known) { <title>"{chassis.name} is {known.label}"</title> }
    <rect x={@area.x} y={@area.y} width={@area.width} height={@area.height} rx="4"/>
    <text x={@area.x + 8} y={chassis.name_y}>{chassis.name}</text>
    <circle cx={@area.x + @area.width - 10} cy={chassis.name_y - 4} r="3"/>
  </g>
}

view Jack(end: Port, socket: Socket, wire: Wire?) {
  live area = socket.area

  <g
    class="jack {wire?.presence.name else "empty-port"} kind-{wire?.kind?.name else "none"}"
    class.spare={@spares.has(end)}
  >
    <title>{end.label()}</title>
    <rect x={@area.x} y={@area.y} width={@area.width} height={@area.height} rx="3"/>
    <text x={@area.center()} y={@area.y + 14}>{socket.label}</text>
  </g>
}

view Callout(end: Port, is_handled: Bool) {
  socket = @picture.sockets.get(end) else return
  area = socket.area

  <g class="callout" class.handled={is_handled} data-port={end.label()}>
    <title>{end.label()}</title>
    <rect x={area.x} y={area.y} width={area.width} height={area.height} rx="3"/>
    <text x={area.center()} y={area.y + 14}>{socket.label}</text>
  </g>
}

view Cord(wire: Wire) {
  <path
    class="cord {wire.presence.name} kind-{wire.kind?.name else "none"}"
    class.lit={wire.is_lit}
    data-cable={wire.cable.label()}
    d={@picture.route(wire.cable)}
  >
    <title>"{wire.cable.a.label()} to {wire.cable.b.label()}"</title>
  </path>
}

view LooseEnd(end: Port, wire: Wire?) {
  (path, x, y) = @picture.dangle(end)

  <g class="loose kind-{wire?.kind?.name else "none"}" data-port={end.label()}>
    <path d={path}/>
    <rect x={x - 4} y={y - 6} width="8" height="12" rx="2"/>
  </g>
}

pub view Legend() {
  <ul class="legend">
    <li><i class="key-right"></i>"As planned"</li>
    <li><i class="key-wrong"></i>"Plugged in, but differs"</li>
    <li><i class="key-absent"></i>"Planned, but not there"</li>
    if not state.surveyed.unchecked.is_empty() {
      <li><i class="key-unchecked"></i>"Not checked"</li>
    }
    <li><i class="key-spare"></i>"Spare port or temporary link"</li>
  </ul>
}
