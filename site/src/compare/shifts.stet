// Recognizes cables that all landed the same number of ports away from where they belong.
import ../rules/cables { Port }
import ./changes { Move }

pub data Shift { device: Text, by: Int }

// How many ports further along `to` is. Names such as Eth1/4 have several numbers, and any one of
// them may be the one that counts.
pub fn distance(from: Port, to: Port) -> Int? {
  (before, after) = (pieces(from.name), pieces(to.name))
  if from.device != to.device or before.size != after.size { return none }
  [at] =
    List.filled_by(before.size, at => at).filter(at => before[at] != after[at]) else return none
  (try after[at].parse_digits(10)) - (try before[at].parse_digits(10))
}

// Cuts "Eth1/12" into "Eth", "1", "/" and "12".
fn pieces(name: Str) -> List<Text> {
  var found = List<Text>(), start = 0
  for at in 1..=name.size {
    if at == name.size or name[at].is_digit() != name[at - 1].is_digit() {
      found.push(name[start..at])
      start = at
    }
  }

  found
}

fn shift_of(move: Move) -> Shift? {
  Shift { device: move.planned.device, by: try distance(move.planned, move.seen) }
}

// The shift that all the moves share. Where a bundle kept to its own ports, the cable that was
// pushed off one end has come round to the other, and that one is let off.
pub fn common_shift(moves: [Move]) -> Shift? {
  groups = moves.group_by(move => shift_of(move))
  largest = try groups.values().max_by(group => group.size)
  is_ring = moves.size > 2 and moves.all(move => moves.any(other => other.planned == move.seen))
  let_off = if is_ring { 1 } else { 0 }
  if largest.size < moves.size - let_off { return none }
  shift_of(largest[0])
}
