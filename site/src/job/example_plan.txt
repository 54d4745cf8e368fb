# Row A: eight racks under two spines
core: spine-1 spine-2
spare: spine-*:Eth11-12 leaf-*:Eth52 stor-a7:Eth2
equivalent: leaf-*:Eth50-51

rack A1: leaf-a1
rack A2: leaf-a2
rack A3: leaf-a3
rack A4: leaf-a4
rack A5: leaf-a5
rack A6: leaf-a6 kvm-a6
rack A7: stor-a7
rack A8: tape-a8

spine-1:Eth1 leaf-a1:Eth49
spine-1:Eth2 leaf-a2:Eth49
spine-1:Eth3 leaf-a3:Eth49
spine-1:Eth4 leaf-a4:Eth49
spine-1:Eth5 leaf-a5:Eth49
spine-1:Eth6 leaf-a6:Eth49

spine-2:Eth1 leaf-a1:Eth50
spine-2:Eth2 leaf-a2:Eth50
spine-2:Eth3 leaf-a3:Eth50
spine-2:Eth4 leaf-a4:Eth50
spine-2:Eth5 leaf-a5:Eth50
spine-2:Eth6 leaf-a6:Eth50

# These have one uplink each
spine-2:Eth7 stor-a7:Eth1
spine-2:Eth8 tape-a8:Eth1
leaf-a6:Eth48 kvm-a6:Eth1
