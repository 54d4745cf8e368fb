// What counts as a path to the core, from the pasted texts to the checklist's words.
import ../job/survey { Survey }
import ./checklist { make_checklist }
import ./outcomes { outcome_of }

// Everything is to be repaired. This goes straight to the planner, so no doubt withholds the steps.
fn outcome(plan: Str, report: Str) -> List<Text> {
  survey = Survey(plan, report)
  expect survey.is_complete()
  outcome_of(survey.plan, make_checklist(survey.plan, survey.seen, survey.findings))
}

const served = "s1:Eth1 la:Eth49\ns2:Eth1 lb:Eth49\nla:Eth1 srv:eno1\nlb:Eth1 srv:eno2"

fn with_uplink_misplaced(notes: Str) -> List<Text> {
  outcome("core: s1 s2\n{notes}\n{served}", served.replace("s1:Eth1", "s1:Eth3"))
}

test "a server on two leaves doesn't stand in for a leaf's only uplink" {
  expect with_uplink_misplaced("host: srv") == ["Downtime for la"]
}

test "a server that isn't listed is taken to pass traffic" {
  expect with_uplink_misplaced("") == ["Unplug s1:Eth3", "Plug into s1:Eth1"]
}

test "a temporary link isn't run through a host" {
  expect with_uplink_misplaced("host: srv\nspare: la:Eth52 srv:eno3") == ["Downtime for la"]
  expect with_uplink_misplaced("host: srv\nspare: la:Eth52 srv:eno3 lb:Eth52") == [
    "Run a temporary cable from la:Eth52 to lb:Eth52",
    "Unplug s1:Eth3",
    "Plug into s1:Eth1",
    "Remove the temporary cable between la:Eth52 and lb:Eth52",
  ]
}

fn with_server_misplaced(cables: Str, notes: Str = "") -> List<Text> {
  outcome("core: s1 s2\nhost: srv\n{notes}\n{cables}", cables.replace("la:Eth1", "la:Eth2"))
}

test "a host is kept connected like any switch" {
  expect with_server_misplaced(served) == ["Unplug la:Eth2", "Plug into la:Eth1"]

  one_cable = served.replace("\nlb:Eth1 srv:eno2", "")
  expect with_server_misplaced(one_cable) == ["Downtime for srv"]
  expect with_server_misplaced(one_cable, "spare: srv:eno3 lb:Eth52") == [
    "Run a temporary cable from lb:Eth52 to srv:eno3",
    "Unplug la:Eth2",
    "Plug into la:Eth1",
    "Remove the temporary cable between lb:Eth52 and srv:eno3",
  ]
}

test "a temporary link goes to the leaf that would be cut off, and not to its server" {
  cables = "s1:Eth1 la:Eth49\nla:Eth1 srv:eno1"
  plan = "core: s1\nhost: srv\nspare: s1:Eth9 srv:eno2 lb:Eth52\n{cables}\nla:Eth2 lb:Eth49"
  expect outcome(plan, "{cables.replace("s1:Eth1", "s1:Eth3")}\nla:Eth2 lb:Eth49")[0]
    == "Run a temporary cable from lb:Eth52 to s1:Eth9"
}

// The steps that aren't for taking out unplanned cables.
fn moves(plan: Str, report: Str) -> List<Text> {
  outcome(plan, report).filter(step => not step.starts_with("Remove"))
}

test "a host pattern covers a server that only the report has" {
  for server in ["srv-2", "srv-2.example.com"] {
    extra = "la:Eth2 {server}:eno1\nlb:Eth2 {server}:eno2"
    report = "{served.replace("s1:Eth1", "s1:Eth3")}\n{extra}"
    expect moves("core: s1 s2\nhost: srv*\n{served}", report)
      == ["Downtime for la", "Downtime for {server}"]
  }
}

test "a core pattern covers a spine that only the report has" {
  plan = "core: spine-*\nspine-1:Eth1 la:Eth49\nspine-1:Eth2 lb:Eth49"
  expect moves(plan, plan.lines()[1] + "\nspine-2:Eth2 lb:Eth49") == ["Downtime for lb"]
}

test "a spare port that holds a cable isn't used, though the two texts spell it differently" {
  plan = "core: s\nspare: s:Gi0/9 a:FastEthernet0/9\ns:Gi0/1 a:Gi0/1"
  expect moves(plan, "s:Gi0/2 a:Gi0/1\na:Fa0/9 b:Eth1") == ["Downtime for a b", "Downtime for b"]
}

const managed = "s1:Eth1 la:Eth49\ns1:Eth2 lb:Eth49\nla:Ma1 oob:Eth1\nlb:Ma1 oob:Eth2"

fn with_managed_uplink_misplaced(notes: Str) -> List<Text> {
  outcome("core: s1\n{notes}\n{managed}", managed.replace("s1:Eth1", "s1:Eth3"))
}

test "a management cable doesn't stand in for a leaf's only uplink" {
  expect with_managed_uplink_misplaced("") == ["Downtime for la"]
  expect with_managed_uplink_misplaced("spare: s1:Eth9 la:Eth52") == [
    "Run a temporary cable from la:Eth52 to s1:Eth9",
    "Unplug s1:Eth3",
    "Plug into s1:Eth1",
    "Remove the temporary cable between la:Eth52 and s1:Eth9",
  ]
}

test "a temporary link isn't run to or from a management port" {
  expect with_managed_uplink_misplaced("spare: s1:Eth9 la:mgmt0") == ["Downtime for la"]
  expect with_managed_uplink_misplaced("spare: s1:Management2 la:Eth52") == ["Downtime for la"]
  expect with_managed_uplink_misplaced("spare: s1:Ma2 la:Ma2 la:Eth52 lb:Eth52")[0]
    == "Run a temporary cable from la:Eth52 to lb:Eth52"
}

test "a managed leaf's crossed uplinks are never both out" {
  others = "s1:Eth2 lb:Eth49\nla:Ma1 oob:Eth1\nlb:Ma1 oob:Eth2"
  for spares in ["la:Eth52", "la:Ma2 la:Eth52"] {
    plan = "core: s1 s2\nspare: {spares}\ns1:Eth1 la:Eth49\ns2:Eth1 la:Eth50\n{others}"
    expect outcome(plan, "s1:Eth1 la:Eth50\ns2:Eth1 la:Eth49\n{others}") == [
      "Unplug la:Eth50",
      "Park in the spare port la:Eth52",
      "Unplug la:Eth49",
      "Plug into la:Eth50",
      "Unplug la:Eth52",
      "Plug into la:Eth49",
    ]
  }
}

test "a shifted bundle of management cables is moved one cable at a time" {
  uplinks = "s1:Eth1 la:Eth49\ns1:Eth2 lb:Eth49"
  expect outcome("core: s1\n{managed}", "{uplinks}\nla:Ma1 oob:Eth2\nlb:Ma1 oob:Eth3")
    == ["Unplug oob:Eth2", "Plug into oob:Eth1", "Unplug oob:Eth3", "Plug into oob:Eth2"]
}

test "a power strip is kept connected by its management port" {
  plan = "core: s1 oob\ns1:Eth1 la:Eth49\nla:Ma1 oob:Eth1\npdu:mgmt0 oob:Eth2"
  report = "s1:Eth1 la:Eth49\nla:Ma1 oob:Eth5\npdu:mgmt0 oob:Eth8"
  for notes in ["", "host: pdu"] {
    expect outcome("{notes}\n{plan}", report)
      == ["Unplug oob:Eth5", "Plug into oob:Eth1", "Downtime for pdu"]
  }

  expect outcome("spare: pdu:mgmt1 oob:Eth9\n{plan}", report)[2..] == [
    "Run a temporary cable from oob:Eth9 to pdu:Mgmt1",
    "Unplug oob:Eth8",
    "Plug into oob:Eth2",
    "Remove the temporary cable between oob:Eth9 and pdu:Mgmt1",
  ]
}

test "a power strip with two management ports passes no traffic between them" {
  cables = "s1:Eth1 la:Eth49\npdu:mgmt0 s1:Eth2\npdu:mgmt1 la:Eth1"
  expect outcome("core: s1\n{cables}", cables.replace("s1:Eth1", "s1:Eth3")) == ["Downtime for la"]
}

fn with_console_in(console_port: Str, notes: Str = "") -> List<Text> {
  cables = "s1:Eth1 la:Eth49\ns1:Eth2 oob:Eth49\nla:{console_port} oob:Eth1"
  outcome("core: s1\nhost:\n{notes}\n{cables}", cables.replace("s1:Eth1", "s1:Eth3"))
}

test "another maker's management port doesn't stand in for a leaf's only uplink" {
  expect with_console_in(each("fxp0", "MgmtEth0/0", "ME0")) == ["Downtime for la"]
}

test "em0 is a management port only where the plan says so" {
  expect with_console_in("em0") == ["Unplug s1:Eth3", "Plug into s1:Eth1"]
  expect with_console_in("em0", "management: l*:em0") == ["Downtime for la"]
  expect with_console_in("em0", "management: oob:em0") == ["Unplug s1:Eth3", "Plug into s1:Eth1"]
}

test "a server's console doesn't stand in for its only data cable" {
  cables = "s1:Eth1 la:Eth49\ns1:Eth2 oob:Eth49\nla:Eth1 srv:eno1\noob:Eth1 srv:bmc0"
  (plan, report) = ("core: s1\nhost: srv\n{cables}", cables.replace("la:Eth1", "la:Eth2"))
  expect outcome(plan, report) == ["Downtime for srv"]
  expect outcome("spare: la:Eth9 srv:eno2\n{plan}", report) == [
    "Run a temporary cable from la:Eth9 to srv:eno2",
    "Unplug la:Eth2",
    "Plug into la:Eth1",
    "Remove the temporary cable between la:Eth9 and srv:eno2",
  ]
}

fn with_oob_beside_uplink(notes: Str) -> List<Text> {
  cables = "s1:Eth1 la:Eth49\nla:Eth48 oob:Eth49\npdu:mgmt0 oob:Eth2"
  outcome("{notes}\nhost:\n{cables}", cables.replace("s1:Eth1", "s1:Eth3"))
}

test "a management switch doesn't stand in for a leaf's only uplink, once it's listed" {
  expect with_oob_beside_uplink("core: s1 oob") == ["Unplug s1:Eth3", "Plug into s1:Eth1"]
  expect with_oob_beside_uplink("core: s1 oob\nmanagement: oob") == ["Downtime for la"]
  expect with_oob_beside_uplink("core: s1\nmanagement: oob") == ["Downtime for la oob pdu"]
}

test "a temporary link for a leaf is run neither to a management switch nor from one" {
  notes = "core: s1 oob-2\nmanagement: oob*\nrack R: oob-2 s2\nspare: oob-2:Eth9 oob:Eth9 la:Eth52"
  expect with_oob_beside_uplink(notes) == ["Downtime for la oob pdu"]
  expect with_oob_beside_uplink("{notes} s2:Eth9\ncore: s2")[0]
    == "Run a temporary cable from la:Eth52 to s2:Eth9 (R)"
}

test "a management switch is kept connected, by a temporary link from any switch" {
  cables = "s1:Eth1 oob-1:Eth49\ns1:Eth2 oob-2:Eth49\noob-1:Eth1 pdu:mgmt0"
  (plan, report) = ("core: s1\nmanagement: oob-*\n{cables}", cables.replace("s1:Eth1", "s1:Eth3"))
  expect outcome(plan, report) == ["Downtime for oob-1 pdu"]
  other = each("oob-2:Eth9", "s1:Eth9")
  expect outcome("spare: oob-1:Eth9 {other}\n{plan}", report)[0]
    == "Run a temporary cable from oob-1:Eth9 to {other}"
}
