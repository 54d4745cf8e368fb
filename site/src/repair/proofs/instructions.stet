part of instructions

proof fn last_pull(held: Port, done: [Step]) {
  require pulled_from(held, done) is not none
  claim any at, step in done {
    step.verb == :unplug
      and step.far() == held
      and pulled_from(held, done) == step.near()
      and every later in at + 1..done.size { not done[later].cable.has(held) }
  }

  if done.last() is some(last) and not last.cable.has(held) {
    last_pull(held, done[..done.size - 1])
  }
}

proof fn joining_keeps(parts: [Text], separator: Str, word: Str) {
  require any part in parts { part.contains(word) }
  claim parts.join(separator).contains(word)

  if parts.size <= 1 { return }
  earlier = parts[..parts.size - 1]
  last = parts[parts.size - 1]
  if last.contains(word) {
    adding_keeps(earlier.join(separator) + separator, last, "", word)
  } else {
    joining_keeps(earlier, separator, word)
    adding_keeps("", earlier.join(separator), separator + last, word)
  }
}

proof fn adding_keeps(before: [u8], text: [u8], after: [u8], word: [u8]) {
  require text.contains(word)
  claim (before + text + after).contains(word)

  prove every at in 0..=text.size {
    if appears_at(text, word, at) { appears_at(before + text + after, word, before.size + at) }
  }
}

proof fn adding_keeps_all(before: [u8], text: [u8], after: [u8]) {
  claim every word: Text {
    if text.contains(word) { (before + text + after).contains(word) }
  } by {
    adding_keeps(before, text, after, word)
  }
}
