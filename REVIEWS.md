# Reviews

## 2027-01-09, of 9589c89

I tried the built page in Chromium. On 670 random small rows, a third of them with only some
tables, I ticked, unticked, skipped, put back, reloaded and kept the work, and acted out every
copied checklist in a model of my own. No step broke either rule there. I also tried 37 miswired
rows of 80 to 800 servers, odd and repeated text, double clicks, two tabs, full storage, replacing a
job, and the limits that README.md gives. I didn't try printing, a phone or an older edition's job.

Below, a slash with spaces round it separates lines, and every difference is marked for repair.
"The ticket's job" is `three_leaves` and `four_slips`, in site/src/job/real_tables.tests.

### Bugs, worst first

**1. A repair that's put back after the downtime can cut off a rack.**

- Plan: `core: s1 s2 / host: / s1:Eth1 la:Eth49 / s2:Eth1 lb:Eth49`.
  Report: `s1:Eth7 la:Eth49 / s2:Eth1 la:Eth50 / la:Eth1 lb:Eth49`. Skip la's repair. The page says
  "No steps to do for now", and lists the downtime to do "after the checklist". Do it, which removes
  the cable in la:Eth50. Then put la's repair back.
- Right: s1:Eth7 is now la's only uplink, so the repair needs downtime, as a fresh report shows. The
  page can't see that, so it should at least warn. SPEC.md says that the checklist never cuts off a
  connected rack, and the technician did only what the page said.
- Seen: step 1 is "Unplug s1:Eth7", under "Do the steps in order, and no connected rack goes down".
  Nothing warns of this, in the page or the copy, and there's no way to tick a downtime.

**2. Two switches whose names differ only in their domains are taken for one.**

- Plan: `core: s1 s2 / host: / s1:Eth1 leaf1:Eth49 / s2:Eth1 leaf2:Eth49`. Report:
  `s1# show lldp neighbors / Et7 leaf1.row-a.example.com Ethernet49 120 / s2# show lldp neighbors /
  Et1 leaf2.row-a.example.com Ethernet49 120 / Et9 leaf1.row-b.example.com Ethernet50 120`.
- Right: a question about the two names, or two repairs that need downtime, since each switch has
  one uplink. With `leaf9.row-b.example.com` in the last row, the page gives those two.
- Seen: three safe steps and no warning. Step 1 unplugs the only uplink of row A's leaf1, and step 3
  removes that of row B's. It's noticed only if both switches use the same port of their own.

**3. After a put back, unticking a step and ticking it again moves the tick to a step not done.**

- Plan: `core: s1 s2 / host: / s1:Eth1 la:Eth49 / s2:Eth1 la:Eth50 / s1:Eth2 lb:Eth49 /
  s2:Eth2 lb:Eth50`. Report: `s1:Eth7 la:Eth49 / s1:Eth2 lb:Eth49`. Skip la's missing cable. Tick
  step 1, which runs lb's. Put la's back. Double-click step 1's box.
- Right: lb's cable is still the ticked one, or the page says that the steps have changed.
- Seen: step 1 is now la's cable, and is ticked. Record calls it "Repaired", though it was never
  run. Step 3 then unplugs la's only uplink. README.md allows the change of order on unticking, but
  the page makes it without a word. The ticket's case 3 does the same with step 3.

**4. A line of four words can be read as a cable that it doesn't describe, with no problem shown.**

- Plan: `core: s1 / host: / s1:Eth1 la1:Eth49 / s1:Eth2 lb1:Eth49 / s1:Eth3 kvm1:1`. Report:
  `s1# show lldp neighbors / Et1 la1 Ethernet49 120 / s1,Eth2,kvm1,1`.
- Right: the last line is kvm1's cable in s1:Eth2, as it is when it stands above the table, or else
  it's a problem. README.md says that a report takes four columns.
- Seen: it's a cable between `eth2:kvm1` and `s1:s1`. kvm1 is called cut off, and step 2 runs a
  second cable to s1:Eth2.
- Likewise, the row `Et1 la1 Ethernet49 120` with no prompt above it gives "Remove the cable between
  et1:la1 and ethernet49:120". And the plan line `rack A1:leaf-1 srv-1 srv-2`, which lacks a space,
  gives "Run a cable from rack:a1:leaf-1 to srv-1:srv-2".

**5. "Carry on" can rewrite the report of another job.**

- With steps ticked, press "Keep the work and unlock", and leave its question open. In a second tab,
  start a new job, and paste a plan and a report that has one unreadable line. Press "Carry on" in
  the first tab.
- Right: the new job is left alone, since the question was about the old one.
- Seen: the new report is replaced by one "Worked out from the ticked steps", without that line.

**6. A double click on Skip skips two repairs.** In the ticket's job, skip lb's repair, and then
double-click la's Skip. Only la's should join it, but lc's is skipped too.

**7. An address loses its zeros.** For an unplanned server, the row
`Et2 srv9 00:1c:73:00:05:01 120` should keep its address, which README.md says is the port's name.
The steps and the updated plan have `srv9:0:1c:73:0:5:1`, which a search of the table won't find.

### Known gaps that could hurt, for the owner to decide

README.md names each of these. I saw each one, and the page warned of none unless that's said.

- **A server that's left off the `host:` line passes traffic.** With `host: srv*` and nas1 cabled to
  two leaves, moving one leaf's only uplink is a safe step. The same goes for a management switch
  and an `em0` port that aren't listed.
- **An assumed port is relied on as a path.** A server's row on lb gives only an address, and is
  taken for eno2, so its cable to la is moved as a safe step. If lb's cable is really in its
  management port, the server goes down. The checklist doesn't say that a port was assumed.
- **One port passes for two if it's spelled in two ways.** With `xe-0/0/48` in the plan and
  `xe-0/0/48.0` in a Junos table, the steps run a cable into the full port, and then remove the good
  one, for each of a leaf's uplinks. Cisco's `Mg0/RP0/CPU0/0` and `MgmtEth0/RP0/CPU0/0` are two
  ports as well, though README.md says that Cisco's long and short names are the same.
- **A table is taken to be whole.** One that ends in `---(more)---` is accepted, and so is a prompt
  with another command, such as `lb# show clock`. Cables that may be there are then called missing.
  Their steps do say to stop if a port isn't empty.
- **A device behind a doubtful one isn't protected once a step connects it.** Plan: `core: s1 /
  host: / rack Z: lz / s1:Eth1 la:Eth49 / s1:Eth2 lb:Eth49`. Report: `lz:Eth1 la:Eth49 /
  la:Eth5 x:Eth1 / x:Eth2 lb:Eth49`. If x is a switch, step 2 brings lb up, and step 3 cuts it off.
- **The page froze for three and a half minutes** on opening Repair, with 400 servers that each have
  eno1 and eno2 crossed, and `spare: srv-*:Ma1`. It took 15 s with 160. Without those spare ports,
  all 400 need downtime just the same, and it takes 3 s.
- **A skip ends when a fresh report is pasted a table at a time.** In the ticket's job, skip lc's
  repair, and paste s1's table and then s2's. The repair is back among the steps.
- **Keeping the work partway through a repair can skip the rest of it,** when its old cable and a
  skipped missing one join the same two switches. This happened in 2 of 278 keeps.
