import ../compare/findings { find_all }
import ../rules/random_rows { random_row }

test "a sketch's strands join the very ports that its finding's cables do" {
  row = random_row(each(0..300))
  for finding in find_all(row.plan, row.seen) {
    sketch = sketch_of(finding)
    drawn = sketch.strands.map(
      it => (Cable.between(sketch.left[it.left], sketch.right[it.right]), it.is_seen)
    )
    wanted =
      finding.planned().map(it => (some(it), false)) + finding.seen().map(it => (some(it), true))
    expect drawn.size == wanted.size and Set.of(drawn) == Set.of(wanted)
  }
}
