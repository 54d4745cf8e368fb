// Reads the links that the switches see, in stages: what each line says, the plan's names for its
// devices and ports, the port that each address stands for, and then the cables that they come to.
import ../rules/cables { Port, Wiring }
import ../rules/plan { Plan }
import ./addresses { Answer, name_ports }
import ./lines { Listing, Problem, Sighting, Unreadable }
import ./planned_names { with_planned_names }
import ./tables { Draft, read_lines }

// `tabled` are the devices that have a prompt, with or without any rows under it.
pub data Report { wiring: Wiring, assumed: Set<Port>, tabled: Set<Text>, problems: List<Problem> }

pub fn read_report(text: Str, plan: Plan) -> Report {
  draft = read_draft(text, plan)
  report_from(draft, name_ports(Set.of(draft.sightings.values()), plan.wiring))
}

// The report in the plan's names, with its addresses still as they were written.
pub fn read_draft(text: Str, plan: Plan) -> Draft { with_planned_names(read_lines(text), plan) }

// An address that has no answer is taken for its port's name.
pub fn report_from(draft: Draft, answers: Map<Sighting, Answer>) -> Report {
  var listing = Listing(), assumed = Set<Port>(), problems = draft.problems
  for line, row in draft.sightings {
    answer = answers.get(row) else Answer.named(row.far)
    if answer is :assumed(far) { assumed.add(far) }
    listing.add(row.near, far_port(row, answer), line) catch e {
      problems.push(Problem { line, message: e.message })
    }
  }

  Report {
    wiring: listing.wiring,
    assumed,
    tabled: draft.tabled,
    problems: problems.sorted_by(problem => problem.line),
  }
}

fn far_port(row: Sighting, answer: Answer) -> Port {
  trouble = match answer {
    :named(far) | :assumed(far) => return far
    :nameless => "The plan doesn't tell which of {row.far.device}'s ports this is."
    :contested(far) => "This row and another would both be {far.label()}."
  }

  fail Unreadable { message: "{trouble} Write the port in, in place of its address." }
}
