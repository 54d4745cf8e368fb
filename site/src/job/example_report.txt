spine-1:Ethernet1 leaf-a1:Ethernet49
spine-1:Ethernet2 leaf-a2:Ethernet49
spine-1:Ethernet4 leaf-a3:Ethernet49
spine-1:Ethernet5 leaf-a4:Ethernet49
spine-1:Ethernet6 leaf-a5:Ethernet49
spine-1:Ethernet7 leaf-a6:Ethernet49

spine-2:Ethernet1 leaf-a2:Ethernet50
spine-2:Ethernet2 leaf-a1:Ethernet50
spine-2:Ethernet3 leaf-a3:Ethernet50
spine-2:Ethernet4 leaf-a4:Ethernet50
spine-2:Ethernet5 leaf-a5:Ethernet51
spine-2:Ethernet6 leaf-a6:Ethernet50
spine-2:Ethernet9 stor-a7:Ethernet1

leaf-a3:Ethernet52 leaf-a4:Ethernet52
leaf-a6:Ethernet47 kvm-a6:Ethernet1
