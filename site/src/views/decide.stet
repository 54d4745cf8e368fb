// The screen where each difference is accepted or marked for repair.
import icons { Icon }
import ../drawing/scene { Scene }
import ../state
import ./finding_card { FindingCard }
import ./parts { UncheckedNotice }
import ./row_map { Legend, RowMap }
import ./screens

pub view DecideScreen() {
  // The id of the finding that has the pointer or the focus.
  var pointed: Text? = none
  live findings = state.surveyed.findings
  live open = state.repairs + state.undecided
  live lit = @findings.filter(it => it.id() == @pointed).flat_map(it => it.planned() + it.seen())
  live shown = Scene(state.roles, state.surveyed.seen.cables, state.surveyed.unchecked, @open, @lit)

  if state.current.is_example() and not state.is_locked {
    <div class="notice">
      <p>
        <strong>"This is an example row. "</strong>
        "Accept or repair each way in which it differs from its plan, and get a checklist that "
        "keeps every rack connected. For a row of your own, start a new job."
      </p>
    </div>
  }
  <UncheckedNotice/>
  <div class="workbench">
    <RowMap scene={@shown}><Legend/></RowMap>
    <section class="side" aria-label="Differences">
      <Summary/>
      <ul class="cards">
        for finding in @findings key finding.id() {
          <FindingCard
            finding={finding}
            on.pointerenter={@pointed = finding.id()}
            on.pointerleave={@pointed = none}
            on.focusin={@pointed = finding.id()}
            on.focusout={@pointed = none}
          />
        }
      </ul>
    </section>
  </div>
}

view Summary() {
  live total = state.surveyed.findings.size
  live planned = state.surveyed.plan.wiring.cables.size

  <header class="summary">
    <hgroup>
      <h2>
        if @total == 0 and state.surveyed.unchecked.is_empty() {
          "The row matches the plan"
        } else if @total == 0 {
          "No differences in what was checked"
        } else {
          {@total.with_noun("difference", "differences")}
        }
      </h2>
      <p class="muted">
        "In place: {state.surveyed.count_as_planned()} of {@planned.with_noun("planned cable", "planned cables")}."
        if @total > 0 {
          " {state.accepted.size} accepted, {state.repairs.size} to repair, {state.undecided.size} undecided."
        }
      </p>
    </hgroup>
    if @total > 0 and state.surveyed.plan.equivalents.is_empty() {
      <p class="muted hint">
        "The plan has no “equivalent:” line, so no other port counts as harmless."
      </p>
    }
    if not state.undecided.is_empty() {
      <button class="primary" disabled={state.is_locked} on.click={state.decide_the_rest()}>
        <Icon name={icons.wand_sparkles}/>"Accept the harmless, repair the rest"
      </button>
    } else if not state.repairs.is_empty() {
      <button class="primary" on.click={screens.show(:repair)}>
        "Go to the checklist"<Icon name={icons.arrow_right}/>
      </button>
    }
  </header>
}
