// The screen where each difference is accepted or marked for repair.
import icons { Icon }
import ../state
import ./finding_card { FindingCard }

pub view DecideScreen() {
  live findings = state.surveyed.findings

  <div class="workbench">
    <section class="side" aria-label="Differences">
      <Summary/>
      <ul class="cards">
        for finding in @findings key finding.id() { <FindingCard finding={finding}/> }
      </ul>
    </section>
  </div>
}

view Summary() {
  live total = state.surveyed.findings.size
  live planned = state.surveyed.plan.wiring.cables.size

  <header class="summary">
    <hgroup>
      <h2>
        if @total == 0 {
          "The row matches the plan"
        } else {
          {@total.with_noun("difference", "differences")}
        }
      </h2>
      <p class="muted">
        "In place: {state.surveyed.count_as_planned()} of {@planned.with_noun("planned cable", "planned cables")}."
        if @total > 0 {
          " {state.accepted.size} accepted, {state.repairs.size} to repair, {state.undecided.size} undecided."
        }
      </p>
    </hgroup>
    if not state.undecided.is_empty() {
      <button class="primary" disabled={state.is_locked} on.click={state.decide_the_rest()}>
        <Icon name={icons.wand_sparkles}/>"Accept the harmless, repair the rest"
      </button>
    }
  </header>
}
