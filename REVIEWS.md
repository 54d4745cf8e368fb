# Reviews

## 2027-01-09, of 9589c89

I tried the built page in Chromium. On 670 random small rows, a third of them with only some
tables, I ticked, unticked, skipped, put back, reloaded and kept the work, and acted out every
copied checklist in a model of my own. No step broke either rule there. I also tried 37 miswired
rows of 80 to 800 servers, odd and repeated text, double clicks, two tabs, full storage, replacing a
job, and the limits that README.md gives. I didn't try printing, a phone or an older edition's job.

Below, a slash with spaces round it separates lines, and every difference is marked for repair.
"The ticket's job" is `three_leaves` and `four_slips`, in site/src/job/real_tables.tests.

### Bugs, worst first

**1. A repair that's put back after the downtime can cut off a rack.**

- Plan: `core: s1 s2 / host: / s1:Eth1 la:Eth49 / s2:Eth1 lb:Eth49`.
  Report: `s1:Eth7 la:Eth49 / s2:Eth1 la:Eth50 / la:Eth1 lb:Eth49`. Skip la's repair. The page says
  "No steps to do for now", and lists the downtime to do "after the checklist". Do it, which removes
  the cable in la:Eth50. Then put la's repair back.
- Right: s1:Eth7 is now la's only uplink, so the repair needs downtime, as a fresh report shows. The
  page can't see that, so it should at least warn. SPEC.md says that the checklist never cuts off a
  connected rack, and the technician did only what the page said.
- Seen: step 1 is "Unplug s1:Eth7", under "Do the steps in order, and no connected rack goes down".
  Nothing warns of this, in the page or the copy, and there's no way to tick a downtime.

**2. Two switches whose names differ only in their domains are taken for one.**

- Plan: `core: s1 s2 / host: / s1:Eth1 leaf1:Eth49 / s2:Eth1 leaf2:Eth49`. Report:
  `s1# show lldp neighbors / Et7 leaf1.row-a.example.com Ethernet49 120 / s2# show lldp neighbors /
  Et1 leaf2.row-a.example.com Ethernet49 120 / Et9 leaf1.row-b.example.com Ethernet50 120`.
- Right: a question about the two names, or two repairs that need downtime, since each switch has
  one uplink. With `leaf9.row-b.example.com` in the last row, the page gives those two.
- Seen: three safe steps and no warning. Step 1 unplugs the only uplink of row A's leaf1, and step 3
  removes that of row B's. It's noticed only if both switches use the same port of their own.

**3. After a put back, unticking a step and ticking it again moves the tick to a step not done.**

- Plan: `core: s1 s2 / host: / s1:Eth1 la:Eth49 / s2:Eth1 la:Eth50 / s1:Eth2 lb:Eth49 /
  s2:Eth2 lb:Eth50`. Report: `s1:Eth7 la:Eth49 / s1:Eth2 lb:Eth49`. Skip la's missing cable. Tick
  step 1, which runs lb's. Put la's back. Double-click step 1's box.
- Right: lb's cable is still the ticked one, or the page says that the steps have changed.
- Seen: step 1 is now la's cable, and is ticked. Record calls it "Repaired", though it was never
  run. Step 3 then unplugs la's only uplink. README.md allows the change of order on unticking, but
  the page makes it without a word. The ticket's case 3 does the same with step 3.

**4. A line of four words can be read as a cable that it doesn't describe, with no problem shown.**

- Plan: `core: s1 / host: / s1:Eth1 la1:Eth49 / s1:Eth2 lb1:Eth49 / s1:Eth3 kvm1:1`. Report:
  `s1# show lldp neighbors / Et1 la1 Ethernet49 120 / s1,Eth2,kvm1,1`.
- Right: the last line is kvm1's cable in s1:Eth2, as it is when it stands above the table, or else
  it's a problem. README.md says that a report takes four columns.
- Seen: it's a cable between `eth2:kvm1` and `s1:s1`. kvm1 is called cut off, and step 2 runs a
  second cable to s1:Eth2.
- Likewise, the row `Et1 la1 Ethernet49 120` with no prompt above it gives "Remove the cable between
  et1:la1 and ethernet49:120". And the plan line `rack A1:leaf-1 srv-1 srv-2`, which lacks a space,
  gives "Run a cable from rack:a1:leaf-1 to srv-1:srv-2".

**5. "Carry on" can rewrite the report of another job.**

- With steps ticked, press "Keep the work and unlock", and leave its question open. In a second tab,
  start a new job, and paste a plan and a report that has one unreadable line. Press "Carry on" in
  the first tab.
- Right: the new job is left alone, since the question was about the old one.
- Seen: the new report is replaced by one "Worked out from the ticked steps", without that line.

**6. A double click on Skip skips two repairs.** In the ticket's job, skip lb's repair, and then
double-click la's Skip. Only la's should join it, but lc's is skipped too.

**7. An address loses its zeros.** For an unplanned server, the row
`Et2 srv9 00:1c:73:00:05:01 120` should keep its address, which README.md says is the port's name.
The steps and the updated plan have `srv9:0:1c:73:0:5:1`, which a search of the table won't find.

### Known gaps that could hurt, for the owner to decide

README.md names each of these. I saw each one, and the page warned of none unless that's said.

- **A server that's left off the `host:` line passes traffic.** With `host: srv*` and nas1 cabled to
  two leaves, moving one leaf's only uplink is a safe step. The same goes for a management switch
  and an `em0` port that aren't listed.
- **An assumed port is relied on as a path.** A server's row on lb gives only an address, and is
  taken for eno2, so its cable to la is moved as a safe step. If lb's cable is really in its
  management port, the server goes down. The checklist doesn't say that a port was assumed.
- **One port passes for two if it's spelled in two ways.** With `xe-0/0/48` in the plan and
  `xe-0/0/48.0` in a Junos table, the steps run a cable into the full port, and then remove the good
  one, for each of a leaf's uplinks. Cisco's `Mg0/RP0/CPU0/0` and `MgmtEth0/RP0/CPU0/0` are two
  ports as well, though README.md says that Cisco's long and short names are the same.
- **A table is taken to be whole.** One that ends in `---(more)---` is accepted, and so is a prompt
  with another command, such as `lb# show clock`. Cables that may be there are then called missing.
  Their steps do say to stop if a port isn't empty.
- **A device behind a doubtful one isn't protected once a step connects it.** Plan: `core: s1 /
  host: / rack Z: lz / s1:Eth1 la:Eth49 / s1:Eth2 lb:Eth49`. Report: `lz:Eth1 la:Eth49 /
  la:Eth5 x:Eth1 / x:Eth2 lb:Eth49`. If x is a switch, step 2 brings lb up, and step 3 cuts it off.
- **The page froze for three and a half minutes** on opening Repair, with 400 servers that each have
  eno1 and eno2 crossed, and `spare: srv-*:Ma1`. It took 15 s with 160. Without those spare ports,
  all 400 need downtime just the same, and it takes 3 s.
- **A skip ends when a fresh report is pasted a table at a time.** In the ticket's job, skip lc's
  repair, and paste s1's table and then s2's. The repair is back among the steps.
- **Keeping the work partway through a repair can skip the rest of it,** when its old cable and a
  skipped missing one join the same two switches. This happened in 2 of 278 keeps.

## 2027-01-09, second review, of 37e0442

The code is the same as above, so those findings stand and aren't repeated. I looked elsewhere, in
the built page in Chromium. These held:

- **Older jobs.** I built five earlier versions, ticked 808 random jobs in them, and opened each in
  today's page. Each kept the same ticked steps, or asked for a fresh report. All 153 from just
  before skipping kept their whole checklist.
- **Accepting, with MAC addresses and partial tables.** Keeping the work never changed the updated
  plan, in 652 keeps. Pasting the updated plan back in failed once in 639, which is bug 6.
- **Spare ports.** With plenty on every device, none of 2,225 rows was told to find one.
- **Speed.** On 20 rows of 400 to 1,120 servers, with domains, addresses or partial tables, the
  slowest thing was a skip of 11 s.
- **Examples** of printing the checklist, a phone-sized screen, ticking by keyboard, downloads, the
  core picker, and files in other encodings. I had no real switch, so all the tables are my own.

### Bugs, worst first

**1. A row after a pager's mark is dropped from an opened file, and a step plugs into a full port.**

- Plan: `core: s1 s2 / host: / s1:Eth1 la:Eth49 / s2:Eth1 la:Eth50 / s1:Eth2 lb:Eth49`. Press Open
  on the report, and choose this terminal log. Each `\r` is a lone carriage return, with which a
  pager rubs out its mark.

      s1> show lldp neighbors
      Eth7 - 00:11:22:33:44:01 Eth49 la
      ---(more)---\r            \rEth1 - 00:11:22:33:44:02 Eth49 lb
      s2> show lldp neighbors
      Eth1 - 00:11:22:33:44:01 Eth50 la

- Right: three links, and one repair that needs downtime, as when the same text is pasted. The table
  is whole, and the editor shows lb's row on a line of its own.
- Seen: two links and no problem. Step 2 is "Plug into s1:Eth1", which holds lb's only uplink, and
  lb is called already cut off.

**2. Two devices that report one name are taken for one, though their chassis IDs differ.**

- Plan: `core: s1 / host: srv* / s1:Eth1 srv1:eno1 / s1:Eth2 srv2:eno1`. The servers haven't been
  named yet, so the report is `s1> / Eth1 - 3c:ec:ef:12:34:a1 eno1 localhost /
  Eth2 - 3c:ec:ef:12:34:b1 eno2 localhost`.
- Right: a question, or downtime for both, since each server has one cable. When two such servers
  report different names, the page gives downtime for both.
- Seen: step 1 unplugs the first server's only cable, as a safe step.
- Two switches that both call themselves `la` pass for one with two uplinks, and nothing warns of
  it. So do `fra1-row12-rack04-leaf1` and `-leaf2`, in a Cisco table that cuts names at 20 letters,
  though those two are then called already cut off. This is the harm of bug 2 above, but here the
  names don't differ at all.

**3. Checking with a fresh report can drop an accepted difference from the updated plan.**

- Plan: `core: s1 s2 / host: / s1:Eth1 la:Eth49 / s1:Eth2 lb:Eth49 / s2:Eth2 lb:Eth50`. Report:
  `s1:Eth7 la:Eth49 / s1:Eth2 lb:Eth49 / s2:Eth9 lb:Eth50`. Accept la's difference, and repair
  lb's. Tick both steps, and press "Check with a fresh report". Paste just the repaired switch's
  table: `lb# / Et49 s1 Et2 120 / Et50 s2 Et2 120`. Go on to Record.
- Right: the updated plan still has `s1:Eth7 la:Eth49`, or the page says that it's been left out.
  SPEC.md accepts a difference "into the plan", and the new report says nothing against it.
- Seen: "No difference has been accepted", and the plan to be filed has `s1:Eth1` again. A full
  report brings the decision back, unless more steps were ticked and kept in between.

**4. A prompt that begins with a parenthesis is skipped, and its rows go to the switch above.**

- Plan: `core: s1 s2 / host: / s1:Eth1 la:Eth49 / s2:Eth2 lb:Eth49`. Report:
  `s1# show lldp neighbors / Et1 la Et49 120 / (s2) #show lldp neighbors / Et2 lb Et49 120`.
- Right: no differences, or a problem on line 3. README.md doesn't list it as a line that's skipped.
- Seen: no problem, and a downtime to move lb's cable from s1:Eth2, where there is none.

**5. A planned name isn't recognized with its domain, if it begins with another planned name.**

- Plan: `core: s1 / host: srv1* / s1:Eth1 srv1:eno1 / s1:Eth2 srv1.bmc:eth0`. Report:
  `s1# / Et1 srv1.example.com eno1 120 / Et2 srv1.bmc.example.com eth0 120`.
- Right: the row matches the plan, or the page asks which device is meant.
- Seen: srv1.bmc is called already cut off, and its correct cable is listed for downtime.

**6. The updated plan can refuse the report that it was made from.**

- Plan: `core: s1 / host: / s1:Eth1 la:Eth49`. Report: `la# / Et49 s1 Et1 120 /
  Et6 srv9 3cec.ef12.34a1 120 / Et8 srv9 3cec.ef12.34a2 120`. Accept only the cable in la:Eth6, and
  paste the updated plan in place of the plan.
- Right: one unplanned cable is left, in la:Eth8.
- Seen: line 4 is a problem, and nothing is compared. This follows README.md's rule for addresses,
  but it's the page's own plan that brings it about.

**7. A bundle on the wrong line card is called "one port too high".** Plan: `core: s1 / host: /
s1:Gi1/0/1 la:Eth49 / s1:Gi1/0/2 lb:Eth49`. Report: `s1:Gi2/0/1 la:Eth49 / s1:Gi2/0/2 lb:Eth49`.
The cables have the right port numbers on another card or stack member, but the heading is "2 cables
are one port too high on s1".

### More gaps that could hurt, for the owner to decide

I saw each one. README.md names or implies all but the last.

- **With only some tables, a crossed pair makes a working rack pass for cut off.** Plan:
  `core: s1 / host: / s1:Eth1 la:Eth49 / s1:Eth2 lb:Eth49 / la:Eth1 k1:Eth1`. The uplinks are
  crossed, and the report is `lb# / Et49 s1 Et1 120 / k1# / Et1 la Et2 120`. The page calls la and
  k1 "Already cut off", and asks for no more tables. Step 1 unplugs k1's only cable. With s1's table
  too, that's a downtime. I'd look at this first, since both the fault and the report are ordinary.
- **The same crossed pair sends a plug into a full port.** With bug 1's plan, and the report
  `la# / Et49 s1 Et2 120 / Et50 s2 Et1 120`, step 3 is "Plug into s1:Eth1", where lb's cable is.
  Unlike a step that runs a cable, it doesn't say to stop if the port isn't empty.
- **A link that one table has and the other lacks is relied on,** though it may work only one way.
  Plan: `core: s1 s2 / host: / s1:Eth1 la:Eth49 / s2:Eth1 la:Eth50`. Report: `la# /
  Et49 s1 Et7 120 / Et50 s2 Et1 120 / s1# / Et7 la Et49 120 / s2#`. Step 1 unplugs the only uplink
  that both ends see, with no warning.
- **A core pattern makes a stranger core, with no question.** With `core: spine*`, an unplanned
  cable from la to `spine1-oob` makes it a safe step to unplug la's only real uplink.
- **Headings with digits are a cable.** `Switch1,Port1,Switch2,Port2` at the top of the plan gives
  "Run a cable from switch1:port1 to switch2:port2".
- **Open replaces a text without asking,** even with an empty file, and Ctrl+Z doesn't bring it
  back. Rack, core and spare lines that were typed only here are lost. "New job" does ask.
