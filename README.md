# Cables Against the Plan

This web page is for a technician who has to check a newly wired row of racks. It compares the
cabling plan with the links that the switches report, and makes a repair checklist that keeps
working racks connected. It has no server, and the job is saved in your browser.

It's written in Stet, whose pages are experimental, and it has been tried only in Chromium.

    stet run --watch    # serves it at http://127.0.0.1:8080
    stet test           # runs the tests, some of them in Chromium
    stet prove          # proves the claims
    stet release        # writes the site to site/dist

## Checking a row

The page opens on an example row. Press **New job**, and go through its four screens.

**1. Paste** the plan and the report, and press **Compare**. The plan describes the row, and then
lists its cables.

```plan
core: spine-1                      # what a rack has to stay connected to
host: srv-1                        # servers, which pass no traffic
rack A1: leaf-a1
rack A2: leaf-a2 srv-1
spare: spine-1:Eth9 leaf-a1:Eth52  # ports that may carry a temporary link

spine-1:Eth1 leaf-a1:Eth49
spine-1:Eth2 leaf-a2:Eth49
leaf-a2:Eth1 srv-1:eno1
```

The report has what the switches see. Here, two cables are in the wrong ports.

```report
spine-1# show lldp neighbors
Et7   leaf-a1  Ethernet49  120
Et2   leaf-a2  Ethernet49  120
leaf-a2# show lldp neighbors
Et49  spine-1  Ethernet2   120
Et2   srv-1    eno1        120
```

**2. Decide** whether to accept each difference into the plan, or to repair it. For this row, press
**Accept the harmless, repair the rest**, which marks both for repair.

**3. Repair** the row by ticking off the checklist, which **Copy** gives like this:

```checklist
REPAIR CHECKLIST
Do the steps in order.

The cable from leaf-a1:Eth49 is in spine-1:Eth7, not Eth1
[ ] 1. Run a temporary cable from leaf-a1:Eth52 (A1) to spine-1:Eth9. If either port isn't empty, stop and trace its cable. Wait for the link light.
[ ] 2. Unplug spine-1:Eth7. Leave its other end in leaf-a1:Eth49 (A1).
[ ] 3. Plug into spine-1:Eth1. Use the end from spine-1:Eth7, which leads to leaf-a1:Eth49 (A1). If the new port isn't empty, stop and trace its cable. Wait for the link light.
[ ] 4. Remove the temporary cable between leaf-a1:Eth52 (A1) and spine-1:Eth9. Take out both ends.

NEEDS DOWNTIME
Do these after the steps above, from the top down. After making one, paste a fresh report before any more numbered steps.

The cable from srv-1:eno1 is in leaf-a2:Eth2, not Eth1
This takes down srv-1 in rack A2 for a moment, and no way round was found. A free spare port on each side of the break would allow a temporary link.
- Unplug leaf-a2:Eth2 (A2). Leave its other end in srv-1:eno1 (A2).
- Plug into leaf-a2:Eth1 (A2). Use the end from leaf-a2:Eth2, which leads to srv-1:eno1 (A2). If the new port isn't empty, stop and trace its cable. Wait for the link light.
```

A temporary cable stands in for rack A1's only uplink. The server has no spare port, so its repair
needs downtime.

You can first rehearse the steps on the picture of the row. It follows the next step, close enough
to read its port, and **Show all** shows the whole row. **Skip** a repair that you can't make today.

**4. Record** the result. This screen has your plan with the accepted differences written in, and
says where each cable stands.

## How far to trust it

It's **proved** that no step puts two cables in a port, that no numbered step cuts off a connected
device, and that every repair you mark and don't skip is either finished or listed apart. The proofs
take for granted that the texts were read rightly, and that the row is as the report has it.

It's **only tested** that the texts are read rightly, that a safe order is found when there is one,
and that the screens show what was worked out. The tables' reader hasn't met a real switch.

[The limits](#the-limits) include the known bugs, and [the proofs](#whats-proved) are listed below.

## The rules

### The two texts

Nothing is compared while a line can't be read. A file that's opened is read just as if it were
pasted, so a lone carriage return ends a line.

**Cables** are written as above, or as four spreadsheet columns, such as
`spine-1,Eth1,leaf-a1,Eth49`. Outside a table, a line that mentions a port or an interface, and has
no digit or colon, is skipped as a row of headings.

**The plan's other lines** may have a `*` in a name, and a range of ports. Only the ports that they
list are spare or equivalent. Besides those above, there are these:

    equivalent: leaf-*:Eth49-52    # on each switch, any of these will do
    management: oob-a1 leaf-*:em0  # management switches, and more management ports

A word on a `management:` line is a switch if it has no colon, and is otherwise checked like a spare
port. Patterns on `core:`, `host:` and `management:` lines also cover devices that only the report
has. Naming a device as both core and host is a problem on the host line.

**The report** has cables, or the tables that `show lldp neighbors` prints in Arista's, Cisco's or
Junos's columns, each under its switch's prompt. A prompt with no rows is an empty table. A Cisco
row may have its neighbor's name alone, with the rest on the next line. A line with a pager's mark,
such as `---(more)---`, `--More--` or `(END)`, is a problem if it might also hold a row or a prompt.
Junos's mark is skipped on a line of its own. So are lines like `{master:0}`, and a table's other
lines that begin with `---` or `(`.

**Most long and short names for a port** on Arista's and Cisco's switches, such as FastEthernet0/9
and Fa0/9, are the same port. reading/names.stet lists them.

**A name in the report** stands for a planned device if the two are the same but for a domain, and
no other planned device is like that. Two names for one planned device are a problem, on the line
where the second first appears, unless one begins with the other. If they're two devices, use the
planned one's full name in the plan. If they're one, give it one name in the report.

**A MAC address** may stand for a neighbor's port in a table, written with dots, colons or dashes.
If another line names that port, or the plan calls it by that address in the same spelling, that
name is used. Otherwise the port is **assumed** to be one of the neighbor's planned ports that the
report hasn't filled, and Record marks it so. It's chosen in three rounds over all the rows:

1. the one planned to this very port;
2. the only one planned to this switch;
3. the only one left.

A row that gets none is a problem, which asks for the port to be written in. So are two rows that
would get the same port, though a row that's pasted twice counts once. If two devices' tables give
each other's addresses, the rounds choose among the ports that the other's rows are in, and with one
such row on each side, each names the other's port. For a neighbor with no planned cable, the
address is the port's name. An address keeps every digit, in lower case. One that an earlier edition
wrote without its zeros still matches the whole address in the other text.

### Differences

- A difference is an equivalent port, a crossed pair, a shifted bundle, a wrong port, a missing
  cable or an unplanned cable.
- Differences that share a port are decided together, so that accepting one can't take a port that
  another needs.
- Differences that would have the same heading each name one of their ports in it, as in "2 cables
  are mixed up around s1, starting at s1:Eth5".
- If accepting leaves a device with no cable or rack, the updated plan drops its name from the other
  lines too, and says so in a comment.

### What connected means

A device is connected while it has a path of cables to any core switch. The steps, the temporary
links, the downtime, the warnings and the picture all use this one meaning. Cables that are no part
of a path still fill their ports, and are compared, decided and repaired like any others.

- **A cable with an end in a management port is no part of a path.** Those are the ports that the
  plan lists, and those spelled Management, Mgmt, Ma, MgmtEth, fxp, me, bmc, ipmi, ilo or idrac and
  then a number, in any case. The first three are one port, and each of the others is its own.
- **A path may end at a host, but never passes through one.** Besides the listed hosts, a device
  that only the report has is one, unless a `core:` pattern covers it or a rack names it in full.
- **A path goes on from a management switch only to a power strip or another management switch.** It
  may be core too, and is then always connected. If it's a host, it passes nothing.
- **A power strip is connected by its management ports.** That's a device that isn't core, has a
  cable in either text, and has all its cables, in both texts as they were pasted, in its own
  management ports. It's a host without being listed. The other end of its cable still can't be in a
  management port.

### The checklist

- **No port ever holds two cables,** at any step, including those for downtime. A cable with one end
  out still fills its other port. Every step that plugs something in says to stop and trace the
  cable if the port isn't empty.
- **No numbered step cuts off a device that was connected,** even one that an earlier step
  connected. Every device counts, so one of a rack's two switches can't stand in for the other.
  Repair and the copy name those that are already cut off, which the steps don't protect.
- **A repair with no safe order needs downtime,** and so does a whole bundle if one of its cables
  does. It has no numbered step, and is listed apart with what would go down, for a moment or for
  good. The list is to be followed from the top, so each repair also names what more goes down
  because of those above it.
- **After making a downtime repair, paste a fresh report,** as the list says, or a numbered step may
  cut off a rack. The page can't see one being made, so while any is listed, Put back first asks
  about that. If you've made one, or don't answer, it changes nothing, and asks for that report.

### When only some tables are pasted

When the report has a table, a planned cable is **unchecked** if neither of its devices has one, and
the report has nothing in either of its ports. It's no difference, isn't counted as in place, gets
no step, and stays in the updated plan. Decide, Repair and the copy count these cables, and name the
devices, other than hosts, whose tables would check them.

- **An unchecked cable is never relied on as a path.** A device that's cut off without them, but
  connected with them, is **not known**, and gets no temporary link. The sentence that lists these
  names just the rack when all its devices are not known. Racks and names are in number order, with
  devices in no rack last.
- **The numbered steps are safe whichever of them are really there.** A repair that's safe by the
  seen cables, but would cut off a device if some unchecked ones are there, **waits**. It has no
  steps, and is listed apart from downtime, with the devices at risk.
- A downtime also names the devices that are not known and could go down with it.

### When there's no checklist

In three cases, Repair asks a question instead, whatever was decided. Differences can still be
decided and recorded, and in the last two, a marked one stands as "To repair".

- **The core isn't named.**
- **A planned cable is unaccounted for.** That's when the report has a table, neither of the cable's
  devices has one, and just one of its ports holds another cable. It may be plugged in elsewhere, as
  the unseen half of a crossed pair is, and be keeping a rack connected. Repair names each such
  cable, and asks for either device's table.
- **A doubtful device may be another's only way to the core,** by the seen cables or with some of
  the unchecked ones. A device is doubtful if only the report has it, it isn't a power strip, and no
  `core:` or `host:` pattern covers it, since it may really be a switch. Going out from the core,
  Repair names each that leads to a device that hasn't been reached yet. Put those in a rack, and on
  a `host:` line if they're servers. The page may then ask about others behind them.

### Ticking, and keeping the work

Steps are ticked in order, and the first tick locks the plan, the report and the decisions.
Unticking changes no step and no number, even when no tick is left, or after a reload. The usual
order may return when a text, a decision or a skip is changed.

To unlock the job, untick everything, or **keep the work**, which rewrites the report to match the
ticks. Each cable keeps its decision, and unchecked cables stay unchecked. An assumed port is
written as `leaf-a1:Eth1 srv-1:eno1 (assumed)`, and stays so until a line names it. The work can't
be kept in these cases:

- An end is loose.
- A temporary link would be left in. That's when it's in a power strip's data port, or would be
  taken for part of a difference that's skipped or isn't being repaired.
- A repair is partly made, and a cable that's known to be missing would pass for unchecked, or be
  unaccounted for.

### Skipping a repair

Each repair that has numbered steps, none of them ticked, has a **Skip** button, which works while
the job is locked too. Skipping and putting back never change the plan, the report or a decision.

- **A skipped repair has no steps.** Repair, the copy and Record call it "Skipped", and the picture
  shows its cables as reported. It's still marked for repair, but isn't counted as a safe one.
- **Ticked steps stay ticked, with their numbers,** and the rest are worked out again from there. So
  a repair that relied on the skipped one may move, get a temporary link, wait, or need downtime.
- **Put back** returns a repair somewhere after the ticked steps, and the same may happen to it if
  the steps done meanwhile have made it unsafe. When the last is put back, the job has its usual
  steps, unless its ticked steps aren't the first of those.
- Two repairs may each need the other, and have their steps mixed. Once one is begun, the other
  can't be skipped unless a safe way is found to finish the first without it. The page says so, and
  changes nothing.
- A skip lasts through reloading, unticking and keeping the work. It ends when that difference's
  decision is changed, or when the texts can be compared and no longer have that difference.
  Emptying the report, or a line that can't be read, ends none.

### Saved jobs

If the saved job can't be read, the example opens in its place, and the page says so until you start
a job or change the example.

A job that was ticked on an earlier edition of the page asks for a fresh report if its ticks may be
for other steps, and keeps its plan and its decisions. That includes one with a cable that's
unaccounted for, a line that's now read another way, or a port whose address had lost its zeros.

## The limits

### What may be misread

- **One port passes for two if it has two spellings that the page doesn't know,** such as
  `xe-0/0/48` and `xe-0/0/48.0`, or Cisco's `Mg0` and `MgmtEth0`. The steps may then remove a good
  cable, so spell each port alike in both texts.
- **Two devices that report the same name pass for one,** whatever their chassis IDs. So do two
  whose names a table has cut short to the same letters, and two like leaf1 and leaf1.row-b. A step
  may then cut off either.
- If the plan has both srv1 and srv1.bmc, then srv1.bmc.example.com is taken for neither, and its
  correct cable is called a difference.
- A line of four words may be read as a cable that it doesn't describe. That happens to spreadsheet
  columns below a prompt, a table's row with no prompt above it, `rack A1:leaf-1 srv-1 srv-2` with
  its space missing, and headings with digits, such as `Switch1,Port1,Switch2,Port2`.
- Below a table, a prompt that begins with a parenthesis, such as `(s2) #`, is skipped, and its rows
  go to the switch above.
- A table is taken to be whole, even if it ends at `---(more)---`, or its prompt has another
  command, such as `show clock`. Its device's other cables are then called missing.
- A link that one device's table has, and the other's lacks, is relied on, though it may work only
  one way.
- **An assumed port is relied on like a real one,** and the checklist doesn't mark it. So a cable
  that's in another of a server's ports goes unnoticed, even if that's a spare or a management port,
  and a step may cut the server off. The server's own table settles it.
- A bundle that's shifted at both ends is shown and repaired as one cable out of place. One that's
  on the wrong line card, as in Gi2/0/1 for Gi1/0/1, is called "one port too high".

### What may be wrongly counted as connected, or as cut off

- **A planned server that isn't listed passes traffic.** Repair and the copy say so only until the
  plan has a `host:` line, which may be empty. Accepting an unplanned server's cable makes it a
  planned one in the updated plan, so list it there.
- A management switch that isn't listed passes traffic too. So does a management port with another
  name, such as em0 or Mg0.
- A `core:` pattern makes any device that matches it core, such as an unplanned spine1-oob.
- A management switch with no uplink in the report is cut off, with the power strips behind it,
  unless it's named as core. One that only the report has is a doubtful host, until it's in a rack.
- If a step connects a doubtful device, later steps don't protect what's behind it.
- A power strip with a cable in a data port by mistake isn't taken for one, and a switch or a server
  that has only management cables in both texts is.
- A long list of devices that are cut off may mean that the report spells the core differently.
- Each core switch is taken to have its own way out. The page knows nothing of VLANs, routing or
  capacity, or of a cable that the report leaves out.

### What only some tables can't show

- An unchecked cable is taken to be where the plan has it, or not there at all. So on a device with
  no table, a port that a step needs may turn out to be taken.
- **A planned cable is taken to be missing if one of its devices has a table, or both its ports hold
  other cables,** though it may really join two devices that have no table. That can happen when a
  pair is crossed between two switches. A rack that hangs from it passes for cut off, so paste the
  table of any device that's said to be.
- While a cable is unaccounted for, the picture on Decide may show a working rack as cut off.
- Whether a repair waits is judged from the end of the checklist. So it needs downtime if the other
  repairs connect its device for sure, or if it's only made safe by one that waits.
- Repairs that each need the other wait together, and share one list of the devices at risk. In rare
  tangles, that list or a downtime's names a device that wouldn't be lost.

### While you work

- The planner isn't exhaustive, so it can list as downtime a tangle that has a safe order.
- A downtime repair that's made out of its turn may take down a device that it doesn't name.
- Only Put back asks about downtime. Changing a decision ends its skip without asking, and steps
  that are already listed can still be ticked.
- Keeping the work can leave two neighbors looking like one difference. If they were decided
  differently, it has to be decided again. If one was skipped and the other is marked for repair,
  both are skipped, even when that's the rest of a repair that's partly made.
- The texts are compared as they're typed. So a skip ends if a fresh report is pasted a table at a
  time, and lacks its difference partway.
- A fresh report that leaves an accepted difference's cable unchecked drops that difference from the
  updated plan.
- If you accept just one of an unplanned server's two cables, and both give addresses, the updated
  plan makes the other's row a problem.
- A double click on Skip can skip the next repair too.
- **Open** replaces a text without asking, even with an empty file, and that can't be undone.
- If another tab starts a new job while "Carry on from here?" is open, **Carry on** rewrites the new
  job's report.
- A checklist for 400 miswired servers takes a second or two, and for 800 about four. While steps
  are ticked, a skip or a put back can take three times as long. Some tangles freeze the page for
  minutes, such as 400 crossed servers that each have a spare management port.

## What's proved

These hold for any plan and report as they were read, and any choice of repairs and skips. A proof
says nothing about a call that panics or never ends.

- **The differences** (job/survey.stet). Every planned cable is in place, in one difference, or
  unchecked, and is just one of those. Each cable that only the report has is in one difference, and
  no other cable is in any. No two differences share a port, and nor do two cables of one text. The
  unchecked cables, and those unaccounted for, are exactly those that the rules give.
- **The ports** (rules/sequence.stet, repair/checklist.stet). After each step, every port holds one
  plug or none. That's so for downtime too, whichever repairs are made after the checklist, in any
  order. No step handles an unchecked cable's port.
- **The paths** (rules/). The planner only proposes steps, and each has to pass
  `Sequence.take_step`. No numbered step cuts off a connected device, whichever unchecked cables are
  there, and one is refused only for that or for its ports. The search for paths agrees exactly with
  a separate definition of "connected", in which no path goes on through a host or a management
  port, or from a management switch to an ordinary one. The steps start from the report's cables,
  and use the roles that the two texts give.
- **The outcome** (repair/checklist.stet). Each repair is finished, or else has no numbered step and
  is listed once, as waiting or as needing downtime. One waits only if a cable is unchecked, and
  lists a device. At the end, the cables are exactly the report's with the finished repairs made,
  and no end is loose. Each step is one of its repair's own, or is marked as temporary and handles
  only spare ports that have no planned cable.
- **Downtime** (repair/downtime.stet). Each one's steps make just that repair. What it takes down,
  for a moment or for good, is exact by the seen cables, if it's made first or in its turn.
- **Withholding** (job/survey.stet). The checklist is withheld, and empty, exactly when a cable is
  unaccounted for, or a doubtful device could be another's only way to the core. Doubts are found
  exactly when there could be such a way. Otherwise it covers every repair that isn't skipped.
- **Ticking** (job/job.stet). A job takes only the next tick, and refuses edits and decisions while
  it has any. Ticking and unticking change nothing that the checklist is worked out from. Steps that
  were kept for their ticks are dropped when a text or a decision changes.
- **Skipping** (job/, app.stet). A skip or a put back changes that one skip, and no text, decision
  or tick. The new checklist begins with the ticked steps, which is checked on every call, and the
  change is refused otherwise. It's never refused while nothing is ticked. A skipped repair's cables
  end as they were reported. Changing a decision ends its own skip, and no other. While a downtime
  is listed, Put back changes nothing until a question has been confirmed.
- **The words** (repair/). Each step names the ports that it handles, their racks, and the port
  whose end stays in. A loose end is named by the port that it really came out of. Every step that
  plugs something in says to check its port. The sections have each step once, in order, under its
  own repair. A downtime's explanation has the name of every device that it takes down, though
  "srv10" would count for "srv1".

## What's only tested

- Reading the two texts, and which spellings are management ports.
- How cables are grouped into differences, their kinds and headings, picking out those that were
  marked or skipped, and writing accepted ones into the plan.
- That the planner finds an order, and that its check of the ports isn't too strict. Putting off
  every repair would meet the proofs. On 4,500 rows, no order of a small repair's own steps does
  better.
- The words on the screen and in the copy, including that each device is in the right sentence and
  rack. A model technician, who has only the words, acts out the copies of 8,000 random rows and the
  screens of 62, many with hosts, management ports and management switches.
- Whether a repair waits or needs downtime, and which devices are not known or could go down. These
  are checked on 3,000 rows with only a few tables, against every choice of their unchecked cables.
  For the devices at risk, that covers just the repairs that move one cable.
- That the steps are safe in a room that the tables show only part of, in over 1,000 rooms.
- Keeping the work, the record, and what the picture shows as connected. Each is compared with a
  model of the room at every step of 1,000 rows or more.
- Which repairs can be skipped, when a skip ends, and the order after a put back, on over 1,300 rows
  that are ticked and skipped at random.
- That saved ticks still mean the same steps, by fingerprints of today's steps and of edition 2's.
- Which doubtful devices are named, what Put back asks, speed, and the rest of what the page says
  and draws. One test follows the example at the top.

## The code

| In site/src | What it has |
|-|-|
| rules/ | Cables, devices' roles, paths, doubts, unchecked cables, steps, and the proved sequence |
| reading/ | From text to cables, and back to an updated plan or a report |
| compare/ | From two sets of cables to named differences |
| repair/ | The planner, waiting, downtime, and the checklist's words |
| job/ | What's saved, and what follows from it: skipping, keeping the work, and older editions |
| drawing/ | The geometry of the pictures |
| proofs/, in three of those | The lemmas behind a file's claims |
| views/, state.stet, app.stet | The page |

A change that gives the same texts other steps needs a new edition, and job/editions.stet says how
to add one. Spec functions and the tests' models stay apart from the code that they check.

The page uses Stet's look, tabs, dialog, toasts, icons, combobox, uploads, code_view, zoomable,
diff_view and data_table. It leaves out sortable, since a checklist's order mustn't be changed by
hand, and panes, since its columns have to stack on a phone. It leaves out undo too, since a
decision is taken back by pressing it again, and a tick stands for something done to a real cable.
