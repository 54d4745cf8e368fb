import ./outcomes { text_for }

test "a checklist names each port and its rack, and shows what's ticked" {
  expect text_for("core: s\nrack R: a\nspare: s:9 a:9\ns:1 a:1", "s:2 a:1", steps_done: 1)[4..] == [
    "The cable from a:1 is in s:2, not 1",
    "[x] 1. Run a temporary cable from a:9 (R) to s:9. If either port isn't empty, stop and trace its cable. Wait for the link light.",
    "[ ] 2. Unplug s:2. Leave its other end in a:1 (R).",
    "[ ] 3. Plug into s:1. Use the end from s:2, which leads to a:1 (R). If the new port isn't empty, stop and trace its cable. Wait for the link light.",
    "[ ] 4. Remove the temporary cable between a:9 (R) and s:9. Take out both ends.",
  ]
}

test "an end that was parked is known by the spare port" {
  text = text_for("core: s t\nspare: a:9\ns:1 a:1\nt:1 a:2", "s:1 a:2\nt:1 a:1")
  expect text[6].starts_with(
    "[ ] 2. Park in the spare port a:9. Use the end from a:2, which leads to s:1."
  )
  expect text[10].starts_with("[ ] 6. Plug into a:1. Use the end from a:9, which leads to s:1.")
}
