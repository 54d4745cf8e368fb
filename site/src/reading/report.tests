import ../rules/helpers { cable_of }

fn plan_with(devices: [Text]) -> Plan { Plan { racks: Map.of(devices, name => (name, name)) } }

fn cables_in(text: Str) -> List<Text> {
  report = read_report(text, plan_with(["leaf", "spine.dc"]))
  expect report.problems.is_empty()
  report.wiring.cables.map(cable => cable.label())
}

fn problems_in(text: Str) -> List<Text> {
  read_report(text, Plan {}).problems.map(problem => "{problem.line}: {problem.message}")
}

test "a cable can be written in any of the usual ways" {
  ways = ["a:1 b:2", "b:2 -> a:1", "a,1,b,2", "a\t1\tb\t2\r\n", `"a";"1";"b";"2"`, "A:1 B:2 # blue"]
  for way in ways { expect cables_in(way) == ["a:1 b:2"] }
}

test "headings, comments and empty rows are skipped" {
  expect cables_in("\u{feff}Switch,Port,Peer,Peer port\n\n# Row A\n,,,\na,1,b,2") == ["a:1 b:2"]
}

test "a link that both of its switches report is one cable" {
  expect cables_in("a:Et1 b:Et2\nb:Ethernet2 a:Ethernet1") == ["a:Eth1 b:Eth2"]
}

test "a switch takes the plan's name, with or without its domain" {
  expect cables_in("leaf.dc.example:1 spine:2") == ["leaf:1 spine.dc:2"]
  expect cables_in("leaf2.dc:1 spine.other:2") == ["leaf2.dc:1 spine.other:2"]
}

test "each line that can't be true is a problem" {
  expect problems_in("a:1 b:1\n\nc:1 a:1\nd:1 d:1\na:2\nthis is plain prose") == [
    "3: a:1 already has a cable to b:1, on line 1.",
    "4: A cable can't have both ends in d:1.",
    "5: A cable is two ports, as in spine-1:Eth1 leaf-a1:Eth49.",
    "6: “this is” isn't a switch and a numbered port, such as leaf-a1:Eth49.",
  ]
}

test "no text makes the reader panic" (text: Text) { _ = read_report(text, Plan {}) }

test "tables of neighbors are read under their prompts, in either order of columns" {
  text = """
    leaf#show lldp neighbors
    Last table change time   : 0:12:33 ago
    Number of table inserts  : 2

    Port       Neighbor Device ID   Neighbor Port ID   TTL
    ---------- -------------------- ------------------ ---
    Et49       spine.dc             Ethernet1/1        120
    leaf#
    spine# show lldp neighbors
    Capability codes:
      (R) Router, (B) Bridge, (T) Telephone, (C) DOCSIS Cable Device
    Device ID      Local Intf   Hold-time  Capability  Port ID
    leaf.dc        Eth1/1       120        B,R         Ethernet49
    kvm            Eth1/2       120                    Gi0/1
    Total entries displayed: 2
    """
  expect cables_in(text) == ["leaf:Eth49 spine.dc:Eth1/1", "kvm:Gi0/1 spine.dc:Eth1/2"]
}

test "a row that could be read two ways, or not at all, is a problem" {
  expect problems_in("a#\nEt1 b1 5 120\n% Invalid input") == [
    "2: This isn't a row of a's table of neighbors.",
    "3: This isn't a row of a's table of neighbors.",
  ]
}

test "a cable with no spaces round its arrow isn't taken for a prompt" {
  expect problems_in("a:1->b:2\nspine->leaf").size == 2
}

test "a table belongs to the switch in its prompt, whatever that's called" {
  text = "leaf# show lldp neighbors\nEt49 s Et1 120\ntransport# show lldp neighbors\nEt50 s Et2 120"
  expect cables_in(text) == ["leaf:Eth49 s:Eth1", "s:Eth2 transport:Eth50"]
}

test "a prompt's mode and user aren't part of its switch's name" {
  prompt = each("leaf(config)#", "leaf(config-if-Et1)# ", "admin@leaf> ")
  expect cables_in("{prompt}show lldp neighbors\nEt49 s Et1 120") == ["leaf:Eth49 s:Eth1"]
}

test "a neighbor's port with a space in it isn't read as its last word" {
  expect problems_in("oob#\nleaf Eth1 120 B Management 1")
    == ["2: This isn't a row of oob's table of neighbors."]
}

const awkward_names: List<Text> = ["b", "transport", "interface-x", "port", "device", "total", "c7"]

// What may stand above a table. `_` is the switch's name.
const prompts: List<Text> = [
  "_#", "_>sh lldp nei", "_# show lldp neighbors", "_(config)#show lldp neighbors",
  "_(s1)(config-if)# sh lldp nei", "admin@_> show lldp neighbors", "_.dc# show lldp neighbors",
]

const other_labels: List<Text> = [
  "",
  "# _",
  "_",
  "_ # show lldp neighbors",
  "(_) #show lldp neighbors",
  "ssh _ show lldp neighbors",
  "_(config)#do show lldp neighbors",
  "[admin@_ ~]$ show lldp neighbors",
]

fn table_of(is_arista: Bool, local: Str, remote: Str) -> Text {
  if is_arista {
    return "Port Neighbor Device ID Neighbor Port ID TTL\n---- ----\n{local} s {remote} 120\n"
  }

  "Capability codes:\n  (R) Router, (B) Bridge\nDevice ID Local Intf Hold-time Capability Port ID\n"
    + "s {local} 120 B,R {remote}\n"
}

test "a table is read as the links that it was printed from, or else is a problem" {
  (name, is_arista) = (each(awkward_names), each(true, false))
  (label, remote) = (each(prompts + other_labels), each("Ethernet2", "Ethernet 2"))
  text = "a#\n{table_of(is_arista, "Et1", "Et1")}{each("", "a#\n")}"
    + "{label.replace("_", name)}\n{table_of(is_arista, "Et2", remote)}"
  report = read_report(text, plan_with(["a", "s", name]))
  if prompts.has(label) and not remote.has(' ') { expect report.problems.is_empty() }
  if report.problems.is_empty() {
    expect report.wiring.cables == [cable_of("a:Eth1 s:Eth1"), cable_of("{name}:Eth2 s:Eth2")]
  }
}

test "Junos's five columns are read, whatever the parent, and its banners are skipped" {
  text = """
    \{master:0}
    admin@leaf> show lldp neighbors
    Local Interface  Parent Interface  Chassis Id         Port info  System Name
    et-0/0/48        -                 00:11:22:33:44:01  Ethernet1  spine.dc
    xe-0/0/1         ae0               3c:ec:ef:12:34:a1  eno1       srv
    ge-0/0/2         -                 10.0.0.7           24         kvm

    \{primary:node0}
    admin@leaf>
    \{master:0}
    """
  expect cables_in(text)
    == ["leaf:et-0/0/48 spine.dc:Eth1", "leaf:xe-0/0/1 srv:eno1", "kvm:24 leaf:ge-0/0/2"]
}

test "another maker's row with a dash in it isn't taken for Junos's" {
  expect cables_in("leaf#\n{each("Et49 - s1 Et1 120", "s1 - Et49 120 Et1")}")
    == ["leaf:Eth49 s1:Eth1"]
}

test "a Junos row with a column missing, or a space in one, is a problem" {
  row = each("Et1 - 00:11:22:33:44:01 Et2", "Et1 - 00:11:22:33:44:01 Port 2 b")
  expect problems_in("a>\n{row}") == ["2: This isn't a row of a's table of neighbors."]
}

test "a Cisco row may have its neighbor's name on a line of its own" {
  (name, rest) = (each("spine.dc.example", "transport"), each("Et5 120 B,R Et2", "Et5 120 Et2"))
  neighbor = name.replace(".example", "")
  expect cables_in("leaf#\n{name}\n      {rest}\nb Et6 120 B Et1")
    == ["leaf:Eth5 {neighbor}:Eth2", "b:Eth1 leaf:Eth6"]
}

test "either half of a wrapped row is a problem without the other" {
  half = each("spine.dc.example", "transport", "Et5 120 B,R Et2")
  next = each("", "b#\nEt1 c Et1 120", "b Et6 120 B Et1", "Et6 b Et1 120", "Total entries: 1")
  expect problems_in("a#\n{half}\n{next}") == ["2: This isn't a row of a's table of neighbors."]
}

// Three tables, one of each maker's, with a line of every kind that they have.
const three_tables: List<Text> = [
  "# Row A",
  "a:7 s:7",
  "\{master:0}",
  "me@a> show lldp neighbors",
  "Local Interface  Parent Interface  Chassis Id  Port info  System Name",
  "Et1 - 00:11:22:33:44:01 Et1 s",
  "Et2 - 00:11:22:33:44:01 Et2 s",
  "b# show lldp neighbors",
  "Number of table inserts  : 2",
  "---------- ----------",
  "Et1 s Et3 120",
  "b:8 s:8",
  "c#",
  "(R) Router, (B) Bridge",
  "s Et1 120 B,R Et4",
  "s.dc.example",
  "Et2 120 B,R Et5",
  "Total entries displayed: 2",
]

test "a report says the same whichever way each of its lines ends" (picks: List<u8>) {
  endings: List<Text> = ["\n", "\r\n", "\r", "\r\r\n", "\r   \r"]
  var text = ""
  for at, line in three_tables {
    text.add(line + endings[Int(picks.get(at) else 0) % endings.size])
  }

  report = read_report(text, plan_with(["s"]))
  expect report.wiring.cables.size == 7
  expect report == read_report(three_tables.join("\n"), plan_with(["s"]))
}

const pager_marks: List<Text> = [
  "---(more)---", "---(more 45%)---", "---(backing up)---", "--More--", "<--- More --->",
  "---- More ----", "(more)", "(END)",
]

test "wherever a pager leaves its mark, the report says the same, or else that line is a problem" {
  (at, mark) = (each(1..three_tables.size), each(pager_marks))
  gap = each("", " ", "\u{8}\u{8}  \u{8}\u{8}", "\u{1b}[K")
  var marked = copy three_tables
  marked[at] = each("{mark}{gap}{marked[at]}", "{marked[at]} {mark}", "{mark} {marked[at]}{mark}")
  report = read_report(marked.join("\n"), plan_with(["s"]))
  if report.problems.is_empty() {
    expect report == read_report(three_tables.join("\n"), plan_with(["s"]))
  } else {
    // A wrapped row is counted at its second line.
    expect report.problems.any(it => it.line == at + 1 or (it.line == at + 2 and at == 15))
  }
}

test "a prompt that has a pager's mark begins no table, but a row under it is still joined" {
  expect problems_in("--More--a#\nb.dc.example\nEt5 120 B Et2").map(it => it[..1]) == ["1", "3"]
}

test "a spreadsheet's headings aren't taken for a pager's mark" {
  expect cables_in("Switch,Port (start),Switch,Port (end)\na,1,b,2") == ["a:1 b:2"]
}

test "Junos's mark is skipped on a line of its own" {
  mark = each("---(more)---", "---(more 45%)---\u{1b}[K", "--- JUNOS 20.4R3.8 built 2021-09-07")
  expect cables_in("a>\nEt1 - 10.0.0.1 Et1 s\n{mark}\nEt2 - 10.0.0.1 Et2 s").size == 2
}

const leaf_names: List<Text> = [
  "leaf", "leaf.a", "leaf.a.ex", "LEAF.A.example", "leaf.b", "leaf.b.ex",
]

// Each way to name a device, with `_` for the name, and `=` for a port's number.
const mentions: List<Text> = [
  "_:Et= s:Et=",
  "s,Et=,_,Et=",
  "_#\nEt= s Et= 120",
  "s#\nEt= _ Et= 120",
  "s#\n_\nEt= 120 B Et=",
]

test "names are taken for one device just when each of every two begins with the other" {
  names = [each(leaf_names), each(leaf_names), each(leaf_names)]
  (form, is_one_cable) = (each(mentions), each(true, false))
  var text = "", expected = List<Size>()
  for at, name in names {
    (now, earlier) = (name.lower_ascii(), names[..at].map(it => it.lower_ascii()))
    if not earlier.has(now)
        and earlier.any(it => not it.starts_with(now) and not now.starts_with(it)) {
      expected.push(Size(text.lines().size + 1 + form.cut('_').0.bytes.count(it => it == '\n')))
    }

    text.add(form.replace("_", name).replace("=", if is_one_cable { "1" } else { "{at}" }) + "\n")
  }

  report = read_report(text, plan_with(["s", "leaf"]))
  expect report.problems.map(it => it.line) == expected
  if expected.is_empty() { expect report.wiring.devices() == Set.of(["leaf", "s"]) }
}

test "a second name is the only problem, though both devices use the same port" {
  text = "leaf.a:1 s:1\nleaf.b:1 s.a:2\nleaf.b#\n1 - 10.0.0.1 2 s\ns.b:3 leaf.c:1"
  expect read_report(text, plan_with(["s", "leaf"])).problems.map(it => it.line) == [2, 5]
}
