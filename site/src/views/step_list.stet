// The steps to tick off, and the repairs that are skipped, wait or need downtime.
import icons { Icon }
import ../compare/findings { Finding }
import ../compare/wording
import ../job/skipping { skippable }
import ../repair/downtime { Downtime }
import ../repair/instructions { instruction_at, instructions_during }
import ../repair/reasons { reason_for, reason_to_wait }
import ../repair/sections { downtime_advice, sections_of, skipped_advice, waiting_advice }
import ../state
import ./parts { Sentence }

pub view StepList() {
  live offered = skippable(state.checklist, state.steps_done)

  for section in sections_of(state.checklist) {
    <section class="job kind-{section.finding.kind.name}">
      <Heading finding={section.finding}>
        if @offered.has(section.first) { <SkipButton finding={section.finding} skips={true}/> }
      </Heading>
      <ol>
        for step in section.steps { <StepRow step={step}/> }
      </ol>
    </section>
  }
}

view Heading(finding: Finding, children: view()) {
  <header>
    <span class="kind">{wording.kind_label(finding.kind)}</span>
    <h3><Sentence text={wording.headline(finding)}/></h3>
    children()
  </header>
}

view SkipButton(finding: Finding, skips: Bool) {
  label = if skips { "Skip" } else { "Put back" }

  <button
    class="small screen-only"
    aria-label="{label}: {wording.headline(finding)}"
    on.click={if skips { state.skip(finding) } else { await state.put_back(finding) }}
  >
    {label}
  </button>
}

view StepRow(step: Size) {
  chore = state.checklist.work.chores.get(step) else return
  words = instruction_at(state.surveyed.plan, state.checklist, step)

  <li
    class="step"
    class.done={step < state.steps_done}
    class.temporary={chore.is_temporary}
    aria-current={if step == state.steps_done { "step" } else { none }}
  >
    <label>
      <input
        type="checkbox"
        aria-label="Step {step + 1}"
        checked={step < state.steps_done}
        disabled={not state.steps_done - 1 <= step <= state.steps_done}
        on.change={state.set_ticked(step, checked)}
      />
      <span class="position">{step + 1}</span>
      <span>
        <span class="order"><Sentence text={words.command}/></span>
        <small><Sentence text={words.detail}/></small>
      </span>
    </label>
  </li>
}

pub view SkippedList() {
  <section class="skipped" aria-labelledby="skipped">
    <h2 id="skipped"><Icon name={icons.skip_forward}/>"Skipped"</h2>
    <p class="muted">{skipped_advice}</p>
    for finding in state.checklist.skipped key finding.id() {
      <section class="job kind-{finding.kind.name}">
        <Heading finding={finding}><SkipButton finding={finding} skips={false}/></Heading>
      </section>
    }
  </section>
}

pub view WaitingList() {
  <section class="waiting" aria-labelledby="waiting">
    <h2 id="waiting"><Icon name={icons.hourglass}/>"Waiting"</h2>
    <p class="muted">{waiting_advice}</p>
    for wait in state.checklist.waiting key wait.repair {
      finding = state.checklist.repairs.get(wait.repair) else continue

      <section class="job kind-{finding.kind.name}">
        <Heading finding={finding}/>
        <p class="risk">{reason_to_wait(state.surveyed.plan, wait)}</p>
      </section>
    }
  </section>
}

pub view DowntimeList() {
  <section class="downtime" aria-labelledby="downtime">
    <h2 id="downtime"><Icon name={icons.triangle_alert}/>"Needs downtime"</h2>
    <p class="muted">
      "No safe order was found for these. Do them in a maintenance window, after the checklist, "
      "from the top down. {downtime_advice}"
    </p>
    for window in state.checklist.downtime key window.repair { <Outage window={window}/> }
  </section>
}

view Outage(window: Downtime) {
  finding = state.checklist.repairs.get(window.repair) else return

  <section class="job kind-{finding.kind.name}">
    <Heading finding={finding}/>
    <p class="reason">{reason_for(state.surveyed.plan, window)}</p>
    <ol class="window">
      for at, words in instructions_during(state.surveyed.plan, window) key at {
        <li>
          <span class="order"><Sentence text={words.command}/></span>
          <small><Sentence text={words.detail}/></small>
        </li>
      }
    </ol>
  </section>
}
