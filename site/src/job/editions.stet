// The page has a new edition whenever the same texts and decisions may give other steps than they
// did. A job saves only how many steps are ticked, so it has to say which edition made them.
//
// To add an edition:
//   1. Add a case at the end of `Edition`, and say what it changed.
//   2. Give it an arm in `may_have_changed_steps`, in stale_ticks.stet. The compiler asks for one.
//   3. In stale_ticks.tests, test a job that it makes stale, and renew today's fingerprint.
import json { Json }

// An edition is saved by its position here, so none may be moved or taken out.
pub type Edition =
  // 0: the page as it was first made.
  | first
  // 1: a cable in a port that's spelled Mgmt is no part of a path.
  | management_cables
  // 2: patterns cover devices that only the report has, more prompts and more spellings of ports
  // are known, and a dead end is no longer tried with other repairs.
  | wider_patterns
  // 3: there are more management ports, and the report has a say in the devices' roles.
  | roles_from_report
  // 4: tables may be Junos's, give addresses, or leave cables unchecked, so a repair may wait.
  | partial_tables
  // 5: a cable that's unaccounted for withholds the checklist, a lone carriage return ends a line,
  // and an address keeps its zeros.
  | unaccounted_cables

pub const current_edition = Edition.all.size - 1

// These are in order. There are none after an edition that this page has never heard of.
pub fn editions_after(edition: Size) -> List<Edition> {
  Edition.all.filter(later => Int(later) > edition)
}

// An edition's number, in the form that jobs are saved in. Edition 0 saved neither of these fields,
// and edition 1 saved only the first.
pub type Stamp { is_stamped: Bool = false, number: Size = 0 }

pub Stamp is Json {
  is_stamped as "has_current_ticks"
  number as "ticked_edition"
}

pub fn Stamp.blank() -> Stamp { Stamp {} }

pub fn Stamp.current() -> Stamp { Stamp { is_stamped: true, number: current_edition } }

pub fn Stamp.edition(self) -> Size {
  if @is_stamped { max(@number, 1) } else { 0 }
}
