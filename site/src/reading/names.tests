fn spelled(name: Str) -> Text? { read_port("Leaf-A1", name)?.label() }

test "a port has one spelling" {
  for name in ["Ethernet1/7", "eth1/7", "Et1/7", "ETH01/07"] {
    expect spelled(name) == "leaf-a1:Eth1/7"
  }

  expect spelled("TenGigabitEthernet1/0/100") == "leaf-a1:Te1/0/100"
  expect spelled("et-0/0/1:2") == "leaf-a1:et-0/0/1:2"
  expect spelled("00") == "leaf-a1:0"
  expect spelled("uplink") is none
}

// Each kind of port as Cisco's and Arista's configurations spell it, and as their tables do.
const kinds: List<Text> = [
  "Ethernet Eth Et", "FastEthernet Fa", "GigabitEthernet Gig Gi", "TwoGigabitEthernet Tw",
  "FiveGigabitEthernet Fi", "TenGigabitEthernet TenGigE Ten Te", "TwentyFiveGigE Twe TF",
  "FortyGigabitEthernet FortyGigE Fo", "FiftyGigE Fif", "HundredGigabitEthernet HundredGigE Hu",
  "TwoHundredGigE TH", "FourHundredGigE Fou FH", "Management mgmt Ma",
]

test "two spellings are one port just when they're of one kind" {
  spellings = kinds.flat_map(kind => kind.words().list().map(word => Text(word)))
  (one, other) = (each(spellings), each(spellings))
  is_one_kind = kinds.any(kind => kind.words().list().has(one) and kind.words().list().has(other))
  expect (spelled("{one}1/0/7") == spelled("{other}1/0/7")) == is_one_kind
}

const other_makers: List<Str> = [
  "fxp0", "ME0", "MgmtEth0/RP0/CPU0/0", "Bmc0", "IPMI0", "iLO0", "iDRAC0",
]

test "another maker's management port keeps its own name" {
  expect other_makers.filter_map(spelled) == other_makers.map(it => "leaf-a1:{it.lower_ascii()}")
}

test "a management port is known by any of its spellings, and no other port is taken for one" {
  for name in ["Management1", "mgmt0", "Ma1", "MGMT1/1", "Mgmt01"] + other_makers {
    expect read_port("s", name)?.has_management_name() == true
  }

  for name in ["Eth1", "1", "eno1", "Mac1", "em0", "mem0", "ilom1", "xfxp0", "me-0/0/1"] {
    expect read_port("mgmt", name)?.has_management_name() == false
  }
}

test "a spelling is left alone the second time" (name: Text) {
  once = read_port("s", name) else return
  expect read_port("s", once.name) == once
}

test "a range counts its last number" {
  expect expand_range("Eth1/9-11") == some(["Eth1/9", "Eth1/10", "Eth1/11"])
  expect expand_range("xe-0/0/1") == some(["xe-0/0/1"])
  expect expand_range("Eth4-2") is none
  expect expand_range("Eth1-Eth4") is none
  expect expand_range("Eth1-9223372036854775807") is none
}

test "a star stands for any part of a name" {
  expect matches("leaf-*", "leaf-a1") and matches("*-a1", "leaf-a1")
  expect not matches("leaf-*", "spine-1") and not matches("leaf", "leaf-a1")
  expect not matches("ab*ba", "aba")
}
