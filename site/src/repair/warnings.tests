import ../job/large_rows { rack_tables, twelve_racks }
import ../job/real_tables { small_plan, spines_only }
import ../rules/helpers { pasted }
import ./outcomes { text_for }

test "a checklist says that servers are taken to pass traffic, until the plan has a host line" {
  warning = "Servers are being taken to pass traffic, and a “host:” line in the plan corrects this."
  plan = "core: s\ns:1 srv:1\ns:2 pdu:mgmt0"
  expect text_for(plan, "s:3 srv:1")[2] == warning
  for line in ["host: srv", "host:"] {
    expect not text_for("{line}\n{plan}", "s:3 srv:1").has(warning)
  }
}

test "a checklist counts the unchecked cables, and tells what's not known from what's cut off" {
  expect text_for(small_plan, spines_only)[2..5] == [
    "Not checked: 3 planned cables. Paste the tables of la, lb.",
    "Whether these are connected is not known: srv1, srv2.",
    "",
  ]
  expect text_for(small_plan, "{spines_only}\nla#")[2..5] == [
    "Not checked: 1 planned cable. Paste the table of lb.",
    "Already cut off in the report: srv2.",
    "Whether these are connected is not known: srv1.",
  ]
  expect text_for("core: s\nhost: g h\ns:1 g:1\ng:2 h:1", "s#")[2]
    == "Not checked: 1 planned cable."
}

test "with one rack's tables, the other eleven are named as not known, and none of their devices" {
  racks = [1, 2, 3, 4, 6, 7, 8, 9, 10, 11, 12].map(rack => "rack R{rack}").join(" and ")
  expect text_for(twelve_racks(), rack_tables(5))[3]
    == "Whether these are connected is not known: {racks}."
}

test "devices that are not known are in number order, by rack, and those in no rack come last" {
  // In R10, a9 is cut off, and in R9, s is connected.
  racks = "rack R10: a10 a2 a9 / rack R9: s b1 / rack R2: c1"
  cables = "s:1 a10:1 / s:2 a2:1 / s:3 b1:1 / s:4 c1:1 / s:5 a11:1 / s:6 a3:1"
  expect text_for(pasted("core: s / host: / {racks} / {cables}"), "a9#")[4]
    == "Whether these are connected is not known: "
      + "rack R2 and b1 in rack R9 and a2, a10 in rack R10 and a3, a11."
}
