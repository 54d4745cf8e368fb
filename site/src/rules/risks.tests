import ../repair/floor { Floor }
import ./random_rows { Glimpse, choices_of, glimpse_of }

test "the devices at risk from pulling a cable are those that some choice of the unchecked loses" {
  set_time_limit(120s)
  Glimpse { row, unchecked, .. } = glimpse_of(each(-1000..2000))
  for cable in row.seen.cables {
    left = row.seen.cables.filter(it => it != cable)
    lost = choices_of(unchecked).flat_map(there => {
      before = Floor(row.seen.cables + there).connected(row)
      before.difference(Floor(left + there).connected(row)).keys()
    })

    expect at_risk(row.plan.roles(row.seen), row.seen.cables, left, unchecked) == Set.of(lost)
  }
}
