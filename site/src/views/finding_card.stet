// One finding, with the buttons that decide it.
import icons { Icon }
import ../compare/findings { Finding }
import ../compare/wording
import ../drawing/sketch { Sketch, Strand, sketch_of }
import ../job/job { Decision }
import ../rules/cables { Port }
import ../state
import ./parts { Sentence }

const row_height = 24

pub view FindingCard(finding: Finding, ...li) {
  live decision = state.current.decision_on(finding)
  live title = wording.headline(finding)

  fn toggle(choice: Decision) {
    state.decide(finding, if @decision == choice { none } else { choice })
  }

  <li class="finding kind-{finding.kind.name}" class.decided={@decision is not none} ...>
    <div class="kinds">
      for kind in wording.kinds_in(finding) {
        <span class="kind kind-{kind.name}">{wording.kind_label(kind)}</span>
      }
    </div>
    <h3><Sentence text={@title}/></h3>
    <Picture sketch={sketch_of(finding)} label={finding.changes.map(wording.describe).join(". ")}/>
    if wording.caveat(state.surveyed.plan, finding) is some(caveat) {
      <p class="muted">{caveat}</p>
    }
    <footer>
      <button
        aria-label="Accept: {@title}"
        aria-pressed={@decision == :accept}
        disabled={state.is_locked}
        on.click={toggle(:accept)}
      >
        <Icon name={icons.check}/>"Accept"
      </button>
      <button
        aria-label="Repair: {@title}"
        aria-pressed={@decision == :repair}
        disabled={state.is_locked}
        on.click={toggle(:repair)}
      >
        <Icon name={icons.wrench}/>"Repair"
      </button>
      <small class="effect muted">
        match @decision {
          some(:accept) => "{wording.effect_of_accepting(finding)}"
          some(:repair) => "Marked for repair"
          none => "Not decided"
        }
      </small>
    </footer>
  </li>
}

view Picture(sketch: Sketch, label: Str) {
  live height = max(sketch.left.size, sketch.right.size) * row_height

  <div class="sketch" role="img" aria-label={label}>
    <Column ports={sketch.left}/>
    <svg viewBox="0 0 100 {@height}" height={@height} preserveAspectRatio="none">
      for at, strand in sketch.strands key at {
        <path
          class={if strand.is_seen { "seen" } else { "planned" }}
          d={curve(sketch, strand, @height)}
        />
      }
    </svg>
    <Column ports={sketch.right}/>
  </div>
}

view Column(ports: [Port]) {
  <div class="column">
    for end in ports key end.label() {
      <div class="port-name" title={end.label()}><span>{end.device}</span><b>{end.name}</b></div>
    }
  </div>
}

// The shorter column is centered beside the longer.
fn curve(sketch: Sketch, strand: Strand, height: Int) -> Text {
  from = (height + (2 * strand.left + 1 - sketch.left.size) * row_height) / 2
  to = (height + (2 * strand.right + 1 - sketch.right.size) * row_height) / 2
  "M0 {from} C50 {from} 50 {to} 100 {to}"
}
