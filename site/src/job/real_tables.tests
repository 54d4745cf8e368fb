// Reports that have switches' tables, and their plans, which several tests share.
import ../rules/helpers { pasted }

pub const small_plan = pasted(
  "core: s1 s2 / host: srv* / s1:Eth1 la:Eth49 / s2:Eth1 la:Eth50 / s1:Eth2 lb:Eth49 / "
    + "s2:Eth2 lb:Eth50 / la:Eth1 srv1:eno1 / lb:Eth1 srv1:eno2 / la:Eth2 srv2:eno1"
)

// The row is as planned, and is reported by a Junos switch and a Cisco one.
pub const mixed_tables = pasted(
  "admin@la> show lldp neighbors / "
    + "Local Interface  Parent Interface  Chassis Id  Port info  System Name / "
    + "Eth49 - 00:11:22:33:44:01 Eth1 s1 / Eth50 - 00:11:22:33:44:02 Eth1 s2 / "
    + "Eth1 ae0 3c:ec:ef:12:34:a1 3c:ec:ef:12:34:a1 srv1 / Eth2 - 3c:ec:ef:12:34:a3 eno1 srv2 / "
    + "\{master:0} / lb# show lldp neighbors / s1 Eth49 120 BR Ethernet2 / "
    + "s2.a.very.long.domain.example / Eth50 120 BR Ethernet2 / srv1 Eth1 120 S 3cec.ef12.34a2"
)

pub const crossed_servers = pasted(
  "la# / Et49 s1 Et1 120 / Et50 s2 Et1 120 / Et1 srv2 3cec.ef12.34a3 120 / "
    + "Et2 srv1 3cec.ef12.34a1 120 / lb# / Et49 s1 Et2 120 / Et50 s2 Et2 120 / "
    + "Et1 srv1 3cec.ef12.34a2 120"
)

pub const server_on_wrong_leaf = pasted(
  "la# / Et49 s1 Et1 120 / Et50 s2 Et1 120 / Et1 srv1 3cec.ef12.34a1 120 / lb# / "
    + "Et49 s1 Et2 120 / Et50 s2 Et2 120 / Et1 srv1 3cec.ef12.34a2 120 / "
    + "Et2 srv2 3cec.ef12.34a3 120 / Et5 new 3cec.ef12.34a9 120"
)

// Only the spines report, and lb's uplink to s1 is in the wrong port.
pub const spines_only =
  pasted("s1# / Et1 la Et49 120 / Et3 lb Et49 120 / s2# / Et1 la Et50 120 / Et2 lb Et50 120")

pub const lopsided_plan = pasted(
  "core: s1 s2 / host: srv* / s1:Eth1 la:Eth49 / s2:Eth1 la:Eth50 / s1:Eth2 lb:Eth49 / "
    + "la:Eth1 srv1:eno1 / lb:Eth1 srv2:eno1"
)

pub const one_spine = pasted("s1# / Et3 la Et49 120 / Et2 lb Et49 120")

pub const three_tiers = pasted(
  "core: c1 / host: / c1:Eth1 s1:Eth49 / s1:Eth1 la:Eth49 / c1:Eth2 lb:Eth49 / c1:Eth3 lb:Eth50"
)

// Each leaf has an uplink in the wrong port, and nothing shows whether s1 reaches the core.
pub const leaves_only = pasted("la# / Et49 s1 Et2 120 / lb# / Et49 c1 Et2 120 / Et50 c1 Et4 120")

pub const chained_plan =
  pasted("core: s1 / host: / s1:Eth1 la:Eth49 / s1:Eth2 lb:Eth49 / la:Eth1 k1:Eth1")

// The uplinks are crossed, and only lb's end of that is seen. k1's cable is in the wrong port.
pub const half_a_crossing = pasted("lb# / Et49 s1 Et1 120 / k1# / Et1 la Et2 120")

pub const two_spines =
  pasted("core: s1 s2 / host: / s1:Eth1 la:Eth49 / s2:Eth1 la:Eth50 / s1:Eth2 lb:Eth49")

// A terminal's log, in which the pager has rubbed out its mark before lb's row.
pub const paged_log = pasted(
  "s1> show lldp neighbors / Eth7 - 00:11:22:33:44:01 Eth49 la / "
    + "---(more)---\r            \rEth1 - 00:11:22:33:44:02 Eth49 lb / "
    + "s2> show lldp neighbors / Eth1 - 00:11:22:33:44:01 Eth50 la"
)
