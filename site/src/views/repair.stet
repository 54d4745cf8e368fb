// The screen with the checklist.
import icons { Icon }
import ../repair/sections { as_text }
import ../repair/warnings { ask_for_table, cut_off_warning, not_known_warning, server_warning }
import ../state
import ./core_picker { CorePicker }
import ./parts { ExportButtons, Sentence, UncheckedNotice }
import ./rehearsal { Rehearsal }
import ./screens
import ./step_list { DowntimeList, SkippedList, StepList, WaitingList }

pub view RepairScreen() {
  if server_warning(state.surveyed.plan) is some(warning) {
    <div class="notice servers"><Icon name={icons.server}/><p>{warning}</p></div>
  }
  <UncheckedNotice/>
  if state.surveyed.plan.core.is_empty() {
    <CorePicker/>
  } else if state.withheld is some(reason) {
    match reason {
      :unaccounted => {
        <Unaccounted/>
        if not state.doubts.is_empty() { <Doubts devices={state.doubts}/> }
      }
      :doubtful(devices) => <Doubts devices={devices}/>
    }
  } else if state.repairs.is_empty() {
    <div class="empty">
      <h2>"Nothing is marked for repair"</h2>
      <p>"The checklist is made from the differences that you mark."</p>
      <button class="primary" on.click={screens.show(:decide)}>"Go to the differences"</button>
    </div>
  } else {
    <div class="workbench">
      <Rehearsal/>
      <section class="side" aria-label="Checklist">
        <Summary/>
        <StepList/>
        if state.steps_done > 0 and state.steps_done == state.step_count { <Finished/> }
        if not state.checklist.skipped.is_empty() { <SkippedList/> }
        if not state.checklist.waiting.is_empty() { <WaitingList/> }
        if not state.checklist.downtime.is_empty() { <DowntimeList/> }
      </section>
    </div>
  }
}

view Unaccounted() {
  <div class="empty unaccounted">
    <h2>"Where are these cables?"</h2>
    <ul>
      for cable in state.surveyed.unaccounted key cable.label() {
        <li><Sentence text={ask_for_table(cable)}/></li>
      }
    </ul>
    <p>
      "Each has another cable in one of its ports, and neither of its devices has a table. It may "
      "be plugged in elsewhere, and be keeping a rack connected. So there's no checklist yet."
    </p>
    <button class="primary" on.click={screens.show(:paste)}>"Go to the report"</button>
  </div>
}

view Doubts(devices: [Text]) {
  <div class="empty doubtful">
    <h2>"Are these switches or servers?"</h2>
    <ul class="port-name">
      for device in devices { <li>{device}</li> }
    </ul>
    <p>
      "They're only in the report, and some devices may have no way to the core but through them. "
      "So there's no checklist yet. In the plan, put each in a rack by its full name, and on a "
      "“host:” line too if it's a server."
    </p>
    <button class="primary" on.click={screens.show(:paste)}>"Go to the plan"</button>
  </div>
}

view Summary() {
  live plan = state.surveyed.plan
  live put_off = state.checklist.downtime.size
  live waiting = state.checklist.waiting.size
  live skipped = state.checklist.skipped.size
  live borrowed = state.checklist.work.chores.count(it => it.is_temporary and it.step.verb == :plug)

  <header class="summary">
    <hgroup>
      <h2>
        if state.step_count == 0 and @skipped > 0 {
          "No steps to do for now"
        } else if state.step_count == 0 {
          "No repair can be made safely"
        } else {
          "{state.steps_done} of {state.step_count.with_noun("step", "steps")} done"
        }
      </h2>
      <p class="muted tally">
        "{(state.checklist.repairs.size - @put_off - @waiting).with_noun("safe repair", "safe repairs")}, "
        "{@borrowed.with_noun("temporary link", "temporary links")}."
        if state.step_count > 0 { " Do the steps in order, and no connected rack goes down." }
      </p>
    </hgroup>
    if state.step_count > 0 {
      <progress
        class="screen-only"
        aria-label="Steps done"
        max={state.step_count}
        value={state.steps_done}
      ></progress>
    }
    <div class="row screen-only">
      <ExportButtons
        text={as_text(@plan, state.checklist, Size(state.steps_done))}
        file_name="checklist.txt"
      />
      <button class="small" on.click={Window.print()}><Icon name={icons.printer}/>"Print"</button>
    </div>
    if @skipped > 0 {
      <p class="caution">
        <button class="link" on.click={Window.scroll_into_view("skipped")}>
          "{@skipped.with_noun("repair is", "repairs are")} skipped"
        </button>
      </p>
    }
    if @waiting > 0 {
      <p class="caution">
        <button class="link" on.click={Window.scroll_into_view("waiting")}>
          {@waiting.with_noun("repair waits", "repairs wait")}
        </button>
      </p>
    }
    if @put_off > 0 {
      <p class="caution outage">
        <button class="link" on.click={Window.scroll_into_view("downtime")}>
          "{@put_off.with_noun("repair needs", "repairs need")} downtime"
        </button>
      </p>
    }
    if cut_off_warning(@plan, state.checklist) is some(warning) { <p class="caution">{warning}</p> }
    if not_known_warning(@plan, state.checklist) is some(warning) {
      <p class="caution long"><Sentence text={warning}/></p>
    }
    if not state.undecided.is_empty() {
      <p class="caution">
        "Left as found: {state.undecided.size.with_noun("undecided difference", "undecided differences")}."
      </p>
    }
  </header>
}

view Finished() {
  <div class="notice screen-only" role="status">
    <Icon name={icons.circle_check}/>
    <p>
      <strong>"Every step is done. "</strong>"A fresh report will show whether the switches agree."
    </p>
    <button class="primary" on.click={if await state.offer_to_keep_work() { screens.show(:paste) }}>
      "Check with a fresh report"
    </button>
  </div>
}
