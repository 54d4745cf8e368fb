import icons { Icon }
import widgets/dialog
import widgets/tabs
import widgets/toasts
import ./job/job { Job }
import ./job/keeping { Obstacle }
import ./job/skipping { with_skip }
import ./state
import ./views/decide { DecideScreen }
import ./views/paste { PasteScreen }
import ./views/record { RecordScreen }
import ./views/repair { RepairScreen }
import ./views/screens { Screen }

// The page can't see a downtime repair being made, and after one, the report is out of date.
claim before with_skip(_, _, list, _, is_skipped) {
  is_skipped or list.downtime.is_empty() or dialog.confirm returned true
}

view Page() {
  <div class="app">
    <Header/>
    <main>
      if state.is_job_lost { <LostJob/> }
      <tabs.Panel id="screens">
        if state.is_locked and not state.is_stale and screens.shown is :paste | :decide {
          <Locked/>
        }
        if state.is_stale {
          <StaleTicks/>
        } else if screens.shown != :paste and not state.surveyed.is_complete() {
          <NothingYet/>
        } else {
          match screens.shown {
            :paste => <PasteScreen/>
            :decide => <DecideScreen/>
            :repair => <RepairScreen/>
            :record => <RecordScreen/>
          }
        }
      </tabs.Panel>
    </main>
    <dialog.ConfirmDialog/>
    <toasts.ToastList/>
  </div>
}

view Header() {
  <header class="top">
    <h1><img src="/icon.svg" alt="" width="30" height="30"/>"Cables Against the Plan"</h1>
    <tabs.Tabs
      id="screens"
      aria-label="Stages of the job"
      items={Screen.all}
      selected={screens.shown}
      on.select={screens.show(value)}
    >
      view label(screen) { {screen.label} }
    </tabs.Tabs>
    <div class="row">
      <button
        class="ghost"
        on.click={if await state.start_over(Job.example()) { screens.show(:decide) }}
      >
        <Icon name={icons.flask_conical}/>"Load the example"
      </button>
      <button on.click={if await state.start_over(Job()) { screens.show(:paste) }}>
        <Icon name={icons.plus}/>"New job"
      </button>
    </div>
  </header>
}

view LostJob() {
  <div class="notice lost" role="alert">
    <Icon name={icons.triangle_alert}/>
    <p><strong>"Your saved job couldn't be read."</strong>" The example is shown in its place."</p>
  </div>
}

view NothingYet() {
  <div class="empty">
    if state.surveyed.plan_problems.is_empty() and state.surveyed.report_problems.is_empty() {
      <h2>"There's nothing to compare yet"</h2>
      <p>"Paste the planned cables, and the links that the switches report."</p>
    } else {
      <h2>"Some lines can't be read"</h2>
      <p>
        "One of them may say that a port is taken, so nothing is compared until they're mended."
      </p>
    }
    <button class="primary" on.click={screens.show(:paste)}>"Go to the plan and the report"</button>
  </div>
}

view StaleTicks() {
  fn start_again() {
    state.drop_stale_ticks()
    screens.show(:paste)
  }

  <div class="empty">
    <h2>"This job needs a fresh report"</h2>
    <p>
      "It was begun on an earlier version of this page, so its ticks may not match today's steps. "
      "Plug any loose end back in, and paste what the switches see now. "
      "Your plan and your decisions are kept."
    </p>
    <button class="primary" on.click={start_again()}>"Untick, and go to the report"</button>
  </div>
}

table cleared(obstacle: Obstacle) -> Str {
  :loose_end         => "no end is loose"
  :temporary_link    => "the temporary link is out"
  :unfinished_repair => "this repair is finished"
}

view Locked() {
  <div class="notice">
    <Icon name={icons.lock}/>
    <p>
      "With {state.current.steps_done.with_noun("step", "steps")} ticked, the row is no longer as "
      "the report has it, so the job is locked."
      if state.keeping is :refused(obstacle) {
        " To carry on from here, do steps until {cleared(obstacle)}."
      }
    </p>
    <button
      class="small"
      disabled={state.keeping is :refused(_)}
      on.click={_ = await state.offer_to_keep_work()}
    >
      "Keep the work and unlock"
    </button>
    <button class="small ghost" on.click={await state.untick_all()}>"Untick every step"</button>
  </div>
}
