import ../compare/findings { find_all }
import ../repair/checklist { make_checklist }
import ../repair/floor { Floor }
import ../rules/random_rows { any_row }

test "at every step, the picture shows as connected just the devices that are" {
  set_time_limit(120s)
  row = any_row(each(-500..1000))
  found = find_all(row.plan, row.seen)
  work = make_checklist(row.plan, row.seen, found).work
  var floor = Floor(row.seen.cables)
  for done in 0..=work.chores.size {
    expect Scene.partway(work, Size(done), found).connected == floor.connected(row)
    if work.chores.get(done) is some(chore) { floor.act(chore.step) }
  }
}
