part of instructions

proof fn last_pull(held: Port, done: [Step]) {
  require pulled_from(held, done) is not none
  claim any at, step in done {
    step.verb == :unplug
      and step.far() == held
      and pulled_from(held, done) == step.near()
      and every later in at + 1..done.size { not done[later].cable.has(held) }
  }

  if done.last() is some(last) and not last.cable.has(held) {
    last_pull(held, done[..done.size - 1])
  }
}
