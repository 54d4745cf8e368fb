import ../job/real_tables { leaves_only, three_tiers }
import ../job/survey { Survey }
import ../rules/helpers { pasted }
import ../rules/random_rows { choices_of, glimpse_of }
import ./checklist { make_checklist }
import ./floor { Floor }
import ./outcomes { outcome_of }

// Everything is to be repaired. This asks the survey, as the page does, so cables may be unchecked.
fn offered(plan: Str, report: Str) -> List<Text> {
  survey = Survey(pasted(plan), pasted(report))
  expect survey.is_complete()
  outcome_of(survey.plan, survey.checklist_for(survey.findings))
}

test "a repair waits if a leaf may be working by an unchecked cable, and the others go ahead" {
  expect offered(three_tiers, leaves_only)
    == ["Unplug c1:Eth4", "Plug into c1:Eth3", "Waits for la"]
}

test "once that cable is checked, the repair needs downtime, or else is safe" {
  expect offered(three_tiers, "c1:Eth1 s1:Eth49 / {leaves_only}")
    == ["Unplug c1:Eth4", "Plug into c1:Eth3", "Downtime for la"]
  expect offered(three_tiers, "{leaves_only} / s1#")[..2] == ["Unplug s1:Eth2", "Plug into s1:Eth1"]
}

test "what's behind a device at risk is at risk too, but not what its only way in goes through" {
  more = "s2:Eth2 kvm:Eth1 / la:Eth50 s2:Eth1 / s1:Eth9 s2:Eth9 / s1:Eth5 lc:Eth49"
  expect offered("{three_tiers} / {more}", "la:Eth50 s2:Eth1 / {leaves_only}")[2..]
    == ["Waits for kvm la s2"]
}

test "a repair that's only made safe by one that waits needs downtime" {
  // The first moves x's only cable to a, and so gives a the second uplink that the other needs.
  plan = "core: s / s:1 t:1 / t:2 a:1 / s:2 a:2 / rack R: x"
  expect offered(plan, "t:2 x:1 / s:3 a:2 / a#") == ["Waits for x", "Downtime for a"]
}

test "a cable that waits to be moved lists just the devices that pulling it could cut off" {
  set_time_limit(120s)
  var count = 0
  for number in -1000..2000 {
    glimpse = glimpse_of(number)
    survey = Survey(glimpse.row.plan_text(), glimpse.report_text())
    list = make_checklist(survey.plan, survey.seen, survey.findings, survey.unchecked)
    links = list.work.sequence.links
    for wait in list.waiting {
      [change] = list.repairs[wait.repair].changes else continue
      if change.as_move() is none { continue }

      left = links.filter(link => link != change.seen())
      lost = choices_of(glimpse.unchecked).flat_map(there => {
        before = Floor(links + there).connected(glimpse.row)
        before.difference(Floor(left + there).connected(glimpse.row)).keys()
      })

      expect Set.of(wait.at_risk) == Set.of(lost)
      count += 1
    }
  }

  expect count > 10
}
