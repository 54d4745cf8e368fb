// Reports that only list links, and their plans, which several tests share.
import ../rules/helpers { pasted }

pub const three_leaves = pasted(
  "core: s1 s2 / host: srv1 / s1:Eth1 la:Eth49 / s2:Eth1 la:Eth50 / s1:Eth2 lb:Eth49 / "
    + "s2:Eth2 lb:Eth50 / s1:Eth3 lc:Eth49 / s2:Eth3 lc:Eth50 / la:Eth1 srv1:eno1"
)

// la and lc each have an uplink to move, lb has one missing, and srv1's cable needs downtime.
pub const four_slips = pasted(
  "s1:Eth7 la:Eth49 / s2:Eth1 la:Eth50 / s2:Eth2 lb:Eth50 / s1:Eth3 lc:Eth49 / s2:Eth9 lc:Eth50 / "
    + "la:Eth2 srv1:eno1"
)

// The core's port 1 has to go from a to c, and its port 2 from b to d. Each repair needs the other.
pub const tangled_plan = pasted("core: s / spare: a:9 s:9 / c:1 s:1 / d:1 s:2 / b:2 c:2 / a:2 d:2")

pub const tangled_report = pasted("a:1 s:1 / b:1 s:2 / b:2 c:2 / a:2 d:2")
