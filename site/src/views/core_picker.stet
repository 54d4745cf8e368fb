// Asks which switches are the core. The page never guesses, since every promise about a rack
// staying connected depends on the answer.
import widgets/combobox { MultiSelect, Option }
import ../rules/cables { ports_of }
import ../state

pub view CorePicker() {
  var chosen = List<Option>()
  var search = ""
  live options = busiest_first()
    .filter(name => not state.surveyed.plan.hosts.has(name))
    .filter(name => name.contains(@search.trim().lower_ascii()))
    .map(name => Option { value: name, label: name })

  fn add_to_plan() {
    names = @chosen.map(option => option.value).join(" ")
    state.set_plan("core: {names}\n{state.current.plan_text}")
  }

  <section class="picker card stack">
    <h2>"Which switches are the core?"</h2>
    <p class="muted">
      "A rack is connected while it has a path to one of them. They're usually the spines."
    </p>
    <MultiSelect
      aria-label="Core switches"
      placeholder="Type or pick a switch"
      chosen={@chosen}
      options={@options}
      on.search={@search = value}
      on.change={@chosen = value}
    />
    <button class="primary" disabled={@chosen.is_empty()} on.click={add_to_plan()}>
      "Add them to the plan"
    </button>
  </section>
}

fn busiest_first() -> List<Text> {
  var cable_counts = Map<Text, Int>()
  for end in ports_of(state.surveyed.plan.wiring.cables) {
    cable_counts.get_or_insert(end.device, 0) += 1
  }

  cable_counts.keys().sorted_by(name => -cable_counts[name])
}
