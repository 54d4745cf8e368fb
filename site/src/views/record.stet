// The screen with what's left for the files: the updated plan, and where each cable stands.
import extra/data_table { DataTable }
import extra/diff_view
import ../job/schedule { schedule_of }
import ../reading/revised_plan { revise }
import ../state
import ./parts { ExportButtons }

pub view RecordScreen() {
  <div class="record">
    <UpdatedPlan/>
    <Schedule/>
  </div>
}

view UpdatedPlan() {
  live revised = revise(state.plan_text, state.accepted.flat_map(it => it.changes))

  <section class="side" aria-label="Updated plan">
    <header>
      <hgroup>
        <h2>"The updated plan"</h2>
        <p class="muted">
          if state.accepted.is_empty() {
            "No difference has been accepted, so the plan is as you pasted it."
          } else {
            "Your plan, with {state.accepted.size.with_noun("accepted difference", "accepted differences")} written in."
          }
        </p>
      </hgroup>
      <ExportButtons text={@revised} file_name="plan.txt"/>
    </header>
    if not state.accepted.is_empty() {
      <diff_view.Diff path="plan.txt" before={state.plan_text} after={@revised} layout={:inline}/>
    }
  </section>
}

view Schedule() {
  live entries = schedule_of(state.current, state.surveyed, state.checklist)
  live columns = [
    data_table.column("planned", "Planned", cell_class: "port-name"),
    data_table.column("seen", "In the report", cell_class: "port-name"),
    data_table.column("difference", "Difference", filter: true),
    data_table.column("status", "Status", filter: true),
  ]
  live cables = data_table.table(@entries, entry => "{entry.planned} {entry.seen}", @columns)

  <section class="side" aria-label="Every cable">
    <h2>"Every cable"</h2>
    <DataTable table={@cables} label="Cables"/>
  </section>
}
