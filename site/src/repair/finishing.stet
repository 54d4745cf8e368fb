// Looks for another way to finish the repairs that are begun, when one that they were mixed with is
// skipped. It only proposes steps, which the planner checks when it takes them again.
import ../rules/cables { Port }
import ../compare/findings { Finding }
import ./agenda { Chore }
import ./detours { Means, Way }
import ./planner { agenda_for }
import ./work { Work }

// Steps that begin with those that are `done`, and leave no repair partly made. They make some of
// the `helpers` too, if that's what it takes. `start` has no steps.
pub fn finish_begun(
  start: Work,
  repairs: [Finding],
  done: [Chore],
  helpers: Set<Size>,
  spares: [Port],
) -> List<Chore>? {
  begun = Set.of(done.map(chore => chore.repair))
  for allowed in [begun, begun.union(helpers)] {
    for way in Way.all {
      means = Means { spares: copy spares, way }
      var group = List.filled_by(repairs.size, at => Size(at)).filter(at => allowed.has(at))
      loop {
        var agenda = agenda_for(repairs, group), trial = copy start
        if not trial.retake(done, edit agenda, spares) { return none }
        trial.carry_out(edit agenda, means)
        if agenda.is_empty() { return trial.chores }

        stuck = agenda.repairs().difference(begun)
        if stuck.is_empty() { break }
        group.retain(repair => not stuck.has(repair))
      }
    }
  }

  none
}
