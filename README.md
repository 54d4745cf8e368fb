# Cables Against the Plan

A web page for checking a newly wired row of racks. It compares the cabling plan with the links
that the switches report, and makes a repair checklist that keeps working racks connected. It has
no server, and the job is saved in your browser.

It's written in Stet, whose pages are experimental. This one has been tried only in Chromium.

    stet run --watch    # serves it at http://127.0.0.1:8080
    stet test           # runs the tests, some of them in Chromium
    stet prove          # proves the claims
    stet release        # writes the site to site/dist

## Using it

The page opens on an example row. Press **New job** for your own. If the saved job can't be read,
the example opens in its place, and the page says so until you start a job or change the example.

1. **Paste** the plan and the report.
2. **Decide** on each difference: accept it into the plan, or mark it for repair. The kinds are an
   equivalent port, a crossed pair, a shifted bundle, a wrong port, a missing cable and an
   unplanned cable.
3. **Repair** by ticking off the checklist, which you can first rehearse on the picture of the row.
   The picture follows the next step, close enough to read its port. **Show all** shows the row.
   **Skip** a repair that you can't make today.
4. **Record** the result: your plan with the accepted differences written in, and where each cable
   stands.

A plan looks like this:

    core: spine-1 spine-2               # what a rack has to stay connected to
    host: srv-* nas-1                   # servers, which pass no traffic
    management: oob-a1 leaf-*:em0       # management switches, and more management ports
    rack A1: leaf-a1 kvm-a1 oob-a1 srv-1 nas-1
    spare: spine-*:Eth11-12 kvm-a1:Eth2 # ports that may carry a temporary link
    equivalent: leaf-*:Eth49-52         # on each switch, any of these will do

    spine-1:Eth1 leaf-a1:Eth49
    spine-2,Eth1,leaf-a1,Eth50          # four spreadsheet columns work too
    leaf-a1:Eth48 kvm-a1:Eth1

The report has cables in the same forms, or the tables that `show lldp neighbors` prints, each under
its switch's prompt. That reader is modeled on Arista's, Cisco's and Junos's columns, and hasn't
been tried on a real switch. It skips lines like `{master:0}`, and reads a Cisco row whose
neighbor's name stands alone, with the rest on the next line. Outside those tables, a line that
mentions a port or an interface, and has no digit or colon, is skipped as a row of headings.

A file that's opened is read just as if it were pasted, so a lone carriage return ends a line. A
line with a pager's mark, such as `---(more)---`, `--More--` or `(END)`, is a problem if it might
also hold a row or a prompt. Junos's mark is skipped on a line of its own. Other lines in a table
that begin with `---` or `(` are still skipped whole.

Arista's and Cisco's long and short names for a port, such as FastEthernet0/9 and Fa0/9, are the
same port. Spell any other kind alike in both texts, or it passes for two ports.

## Its rules

- **No port ever holds two cables,** at any step, including those for downtime. A cable with one end
  out still fills its other port.
- **The checklist never cuts off a rack that was connected.** It keeps every switch and host
  connected, so one of a rack's two can't stand in for the other. That includes one that an earlier
  step connected.
- **A repair with no safe order is listed separately,** as needing downtime, with what would go
  down, for a moment or for good. None of its steps are in the checklist. The list is to be followed
  from the top, so each repair also names what more goes down because of those above it. In another
  order, a repair that isn't the first may take down a device that it doesn't name. The page can't
  see one being made, so the list says to paste a fresh report then, before any more numbered steps.

### What connected means

A device is connected while it has a path of cables to any core switch. The steps, the temporary
links, the downtime, "Already cut off in the report" and the picture all use this one meaning.

- **A cable with an end in a management port is no part of a path.** Those are the ports that are
  spelled Management, Mgmt, Ma, MgmtEth, fxp, me, bmc, ipmi, ilo or idrac and then a number, in any
  case. The first three are one port, and each of the others is a port of its own. `management:`
  lines list more, which are written and checked like spare ports.
- **A path may end at a host, but never passes through one.** `host:` lines name the hosts, with the
  same patterns as `core:` lines. Naming a device as both is a problem on the host line.
- **A device that only the report has is a host,** unless a `core:` pattern covers it. Naming it in
  full on a rack line makes it a planned device. Patterns on `core:`, `host:` and `management:`
  lines cover such devices, including the patterns for management ports.
- **A path goes on from a management switch only to a power strip or another management switch.** A
  word with no colon on a `management:` line names them, with the same patterns. Each is kept
  connected like any device. It may be core too, and is then always connected. If it's a host, it
  passes nothing.
- **A power strip is connected by its management ports.** That's a device that isn't core, has a
  cable in either text, and has all its cables, in both texts, in its own management ports. It's a
  host without being listed. The other end of its cable still can't be in a management port.

A device that only the report has may really be a switch. It's **doubtful** if it isn't a power
strip and no `core:` or `host:` pattern covers it. There's no checklist while any device is cut off
in the report, but would be connected if the doubtful ones passed traffic. Going out from the core,
the Repair screen names each doubtful device that leads to one that hasn't been reached yet. Put
those in a rack, and on a `host:` line if they're servers, and the page may then ask about others
behind them. Differences can still be decided and recorded, and a marked one stands as "To repair".

Management cables and hosts' cables are compared, decided and repaired like any others, and fill
their ports. The meaning has these limits:

- A planned server that isn't listed counts as passing traffic, since nothing is guessed from a
  name. The Repair screen and the copied checklist say so until the plan has a `host:` line. An
  empty one will do, for a row with no servers. Accepting an unplanned server's cable makes it a
  planned one in the updated plan, so list it there.
- A management switch that isn't listed passes traffic, with no warning. So does a management port
  with another name, such as em0, that isn't listed.
- A management switch with no uplink in the report shows as cut off, unless it's named as core too.
  While it's cut off, so are the power strips behind it, and the steps don't protect them.
- A management switch that only the report has is a doubtful host, until it's in a rack.
- Doubts are about the report. If a step connects a doubtful device that was cut off, later steps
  don't protect what's behind it.
- Power strips are found in the texts as they were pasted, whatever was decided. A strip with a
  cable in another port by mistake isn't one, and a switch or a server that has only management
  cables in both texts is.
- The steps don't protect a device that's already cut off. The Repair screen and the copy name
  those, and a long list of them may mean that the report spells the core differently.
- Each core switch is taken to have its own way out. The page knows nothing of VLANs, routing or
  capacity, or of a cable that the report leaves out.

### Names

A name in the report stands for a planned device if the two are the same but for a domain, and no
other planned device is like that.

- **Two names for one planned device are a problem, unless one begins with the other.** The problem
  is on the line where the second first appears. If they're two devices, use the planned one's full
  name in the plan. If they're one, give it one name in the report.
- **Two devices that report the very same name still pass for one,** whatever their chassis IDs. So
  do two whose names a table has cut short to the same letters, and two like leaf1 and leaf1.row-b.
  A step may then cut off either.

### Addresses

In a table, a neighbor's port may be a MAC address, written with dots, colons or dashes. If another
line names that port, the name is used. Otherwise the port is **assumed** to be one of the
neighbor's planned ports that the report hasn't filled, in three rounds over all the rows:

1. the one planned to this very port;
2. the only one planned to this switch;
3. the only one left.

A row that gets none is a problem, which asks for the port to be written in. So are two rows that
would get the same port. For a neighbor with no planned cable, the address is the port's name.
Record marks assumed ports.

- **A cable swapped between a server's own ports goes unnoticed** when its ports are assumed. So
  does one that's in another of its ports, even a spare or a management port. The steps take an
  assumed port for a real one. The server's own table settles it.
- If two devices' tables give each other's addresses, the rounds choose among the ports that the
  other's rows are in. With one such row on each side, each names the other's port.
- A port that the plan itself calls by that address, in the same spelling, is that port, and isn't
  assumed. A row that's pasted twice counts once.
- An address keeps every digit, in lower case. Earlier versions dropped its zeros from the plans and
  reports that they wrote, and that spelling still matches the whole address in the other text.
- Keeping the work writes an assumed port as `leaf-a1:Eth1 srv-1:eno1 (assumed)`. A line that names
  the port overrules that.

### Unchecked cables

When the report has a table, a planned cable is **unchecked** if neither of its devices has one, and
the report has nothing in either of its ports. A prompt with no rows is an empty table. An unchecked
cable is no difference, isn't counted as in place, gets no step, and stays in the updated plan.
Decide, Repair and the copied checklist count these cables, and name the devices, other than hosts,
whose tables would check them.

- **An unchecked cable is never relied on as a path.** A device that's cut off without them, but
  connected with them, is **not known**. The sentence that lists these names just the rack when all
  its devices are not known. Racks and names are in number order, with devices in no rack last.
- **No numbered step cuts off a connected device, whichever of them are really there.** A repair
  whose steps are safe by the seen cables, but would cut off a device if some unchecked cables are
  there, **waits**. It has no steps, and is listed apart from downtime, with the devices at risk.
- A downtime also names the devices that are not known and could go down with it.
- Keeping the work leaves unchecked cables unchecked, and assumed ports assumed.

These rules have limits:

- An unchecked cable is taken to be where the plan has it, or not there at all. The page knows
  nothing of one that's plugged in elsewhere, so on a device with no table, a port that a step needs
  may turn out to be taken. Every step that plugs something in, numbered or for downtime, says to
  stop and trace the cable if so.
- A table is taken to be whole. One that's cut short makes its device's other cables missing.
- Whether a repair waits is judged from the end of the checklist. So it needs downtime if the other
  repairs connect its device for sure, or if it's only made safe by one that waits.
- No temporary link is run to a device that's not known.
- Repairs that each need the other wait together, and share one list of the devices at risk. In rare
  tangles, that list or a downtime's names a device that wouldn't be lost.
- There's no checklist while a doubtful device would be another's only way to the core with some of
  the unchecked cables there, just as if the report had shown them.

### Cables that are unaccounted for

When the report has a table, a planned cable is **unaccounted for** if neither of its devices has
one, and just one of its ports holds another cable. It may be plugged in elsewhere, as the unseen
half of a crossed pair is, and be keeping a rack connected.

- **There's no checklist while a cable is unaccounted for,** whatever was decided about it. Repair
  names each such cable, and asks for either device's table. Differences can still be decided and
  recorded, and a marked one stands as "To repair".
- Until then, the picture on Decide goes by the report, and may show a working rack as cut off.
- The rule doesn't find every cable that's out of sight. A planned cable is taken to be missing if
  one of its devices has a table, or both its ports hold other cables, though it may really join two
  devices that have no table. That can happen when a pair is crossed between two switches. A rack
  that hangs from it passes for cut off, so paste the table of any device that's said to be.

### Skipping a repair

On Repair, each repair that has numbered steps, none of them ticked, has a **Skip** button. It works
while the job is locked too.

- **A skipped repair has no steps.** Repair and the copied checklist list it under "Skipped", Record
  calls it "Skipped", and the picture shows its cables as reported. It's still marked for repair,
  but isn't counted as a safe one. **Put back** returns it, somewhere after the ticked steps.
- **Ticked steps stay ticked, with their numbers.** The rest are worked out again from there, under
  the same rules. So a repair that relied on the skipped one may move, get a temporary link, wait,
  or need downtime. So may one that's put back, if the steps done meanwhile have made it unsafe.
- **While any downtime is listed, Put back first asks whether you've made a downtime repair.** If
  you have, or don't answer, it changes nothing, and tells you to paste a fresh report.
- **Skipping and putting back never change the plan, the report or a decision.**
- A skip lasts through reloading, unticking and keeping the work. It ends when that difference's
  decision is changed, or when the texts can be compared and no longer have that difference.
- When the last skip is put back, a job has the steps that it would have had anyway, unless its
  ticked steps aren't the first of those.
- **Unticking changes no step and no number,** even when no tick is left, or after a reload. The
  usual order may return when a text, a decision or a skip is changed.

These rules have limits:

- Two repairs may each need the other, and have their steps mixed. Once one is begun, the other
  can't be skipped unless a safe way is found to finish the first without it. The page says so, and
  changes nothing. Otherwise an end would be left loose, or a temporary link left in.
- Only Put back asks about downtime. Changing a decision ends its skip without asking, and steps
  that are already listed can still be ticked.
- If keeping the work leaves a skipped repair looking like one bundle with another that's marked for
  repair, that bundle is skipped.
- The texts are compared as they're typed. So a skip ends if a fresh report is pasted a table at a
  time, and lacks its difference partway. Emptying the report, or a line that can't be read, ends
  none.
- While steps are ticked, a skip or a put back can take up to three times as long as making the
  checklist, which is several seconds on the largest rows.

### What else was decided

- Nothing is guessed. There's no checklist until the core is named, and only ports that the plan
  lists are spare or equivalent. Nothing is compared while a line can't be read.
- Differences that share a port are decided together, so that accepting one can't take a port that
  another needs. If one cable of a bundle can't be moved safely, the whole bundle needs downtime.
- Differences that would have the same heading each name one of their ports in it, as in "2 cables
  are mixed up around s1, starting at s1:Eth5".
- Steps are ticked in order, and the first tick locks the plan, the report and the decisions. To
  unlock them, untick everything, or keep the work, which rewrites the report to match the ticks.
  The work can't be kept while an end is loose, or while a temporary link would be left in. That's
  when it would be taken for part of a difference that's skipped or isn't being repaired, or is in a
  power strip's data port. Nor can it be kept partway through a repair, if a cable that's known to
  be missing would then pass for unchecked, or be unaccounted for.
- Keeping the work keeps each cable's decision. But if a repair leaves two neighbors looking like
  one bundle, and they were decided differently, that bundle has to be decided again.
- A job that was ticked on an earlier version of the page asks for a fresh report if its ticks may
  be for other steps (job/stale_ticks.stet). It keeps its plan and its decisions. That includes one
  with a cable that's unaccounted for, a line that's now read another way, or a port whose address
  had lost its zeros.
- If accepting leaves a device with no cable or rack, the updated plan drops its name from the other
  lines too, and says so in a comment.
- A bundle that's shifted at both ends looks to the switches like one cable out of place, and is
  shown and repaired as that.

## What's proved

These hold for any plan and report, and any choice of differences to repair or skip. A proof says
nothing about a call that panics or never ends. They all take two things for granted:

- **The texts were read rightly,** which is only tested. If two devices are read as one, or one port
  as two, a step can be unsafe.
- **The row is as reported, apart from the numbered steps done so far.** The page doesn't know when
  a downtime repair has been made. After making one, paste a fresh report, or a numbered step may
  cut off a rack.

**The differences** (`Survey.new`, in job/survey.stet)

- Each cable that's only in the report, or is only in the plan and isn't unchecked, is in exactly
  one difference, and no other cable is in any. No two differences share a port.
- The unchecked cables are exactly those that the rule above gives, and every planned cable is
  exactly one of these: in place, in a difference, or unchecked.
- The cables that are unaccounted for are exactly those that their rule gives.

**The numbered steps** (rules/sequence.stet). The planner only proposes steps, and each has to pass
`Sequence.take_step`.

- After each step, every port holds one plug or none.
- No step cuts off a device that was connected before it, whichever of the unchecked cables are
  there. The search for paths agrees exactly with a separate definition of "connected".
- No step, numbered or for downtime, handles either port of an unchecked cable.
- Apart from the core and power strips, no device counts as connected by a management cable or
  through a host. Nor does it through a management switch, unless it's one itself.
- A step is refused only if it could cut off a device, or its ports don't allow it. That the check
  of its ports isn't too strict is only tested.
- The steps start from the report's cables, and use the plan's core, management switches and listed
  management ports. The hosts are exactly those that the plan lists, the power strips, and the
  devices that only the report has and that aren't core.

**Withholding the checklist** (rules/doubts.stet, and `checklist_for` in job/survey.stet)

- The checklist is withheld exactly when a cable is unaccounted for, or some device's only way to
  the core could be through a doubtful one, with any choice of the unchecked cables. There are then
  no steps, no waiting and no downtime. Otherwise it covers all the marked differences that aren't
  skipped.
- Doubtful devices are named exactly when one could be such a way. That they're the ones that matter
  is only tested.

**Skipping** (job/skipping.stet, job/job.stet, app.stet, and `checklist_for`)

- Skipping or putting back changes that one skip, and not the plan, the report, a decision or the
  number of ticks. It's never refused while nothing is ticked.
- The new checklist begins with the steps that were ticked. That's checked on every skip and put
  back, and the change is refused otherwise. That it's seldom refused is only tested.
- Ticking and unticking change nothing that the checklist is worked out from. Steps that were kept
  for their ticks are dropped whenever a text or a decision changes.
- While a downtime is listed, Put back changes nothing until a question has been confirmed. What it
  asks, and that it asks nothing otherwise, is only tested.
- A skipped difference isn't one of the checklist's repairs, and after the last step its cables are
  as the report has them.
- Changing a decision ends its own skip, and no other.

**What the checklist comes to** (`make_checklist`, in repair/checklist.stet)

- Each repair is finished, or else is listed once, as waiting or as needing downtime, and has no
  numbered step. One waits only if a cable is unchecked, and it lists at least one device. Putting
  off every repair would meet this, so finding an order is only tested.
- After the last step, the cables are exactly the report's with the finished repairs made. So every
  temporary link is out again. No end is left loose.
- Each step plugs in a planned cable of its repair, unplugs a seen one, or is marked as temporary. A
  temporary step handles only ports that the plan lists as spare, and that have no planned cable.

**Downtime** (`make_checklist` too)

- Every port holds one plug or none after each downtime step as well, whichever of those repairs are
  made after the checklist, and in any order. Each one's steps make just that repair.
- The page works out exactly which devices each one takes down, for a moment or for good, going by
  the seen cables. That holds if it's made first, or after all those above it.

**The words** (repair/instructions.stet)

- The words for each step, numbered or for downtime, name the ports that the step handles, with
  their racks, and the port whose end stays in. A loose end is named by the port that it really came
  out of, and there always is one.
- Every step that plugs something in says to stop and trace the cable if the port isn't empty.
- The checklist's sections have each step once, in order, under its own repair.
- The name of every device that a downtime takes down appears in its explanation, though "srv10"
  would count for "srv1". That it stands by itself, in the right sentence and rack, and that no
  other device is named, is only tested.

It's also proved that the cables read from a plan or a report never share a port, and that a job
takes only the next tick and refuses edits and decisions while it has any.

## What's only tested

- Reading the texts, including that two spellings of a port are the same port, which spellings are
  management ports, and which devices and ports a `core:`, `host:` or `management:` line names. So
  are which devices have tables, which device a name with a domain stands for, when two names are
  a problem, which lines a pager has spoiled, and which port an address stands for.
- Which cables are paired and grouped as one difference, what kind it is, and its heading. So are
  picking out the differences that were marked or skipped, and writing accepted ones into the plan.
- Putting the words on the screen and in the copy. A model technician, who has only the words, acts
  out the copies of 8,000 random rows, from their pasted texts, and the screens of 62. It checks
  both rules, each loose end, the spare ports, what's said to be cut off already, what each downtime
  is said to take down, and the final cables. Most of the rows are drawn with hosts and management
  ports, and over a third with management switches too.
- Whether a repair waits or needs downtime, and which devices are said to be not known, to be at
  risk, or to be able to go down with a downtime. These are checked on 3,000 more rows, which have
  only a few tables, against every choice of their unchecked cables. For the devices at risk, that
  covers just the repairs that move one cable.
- That the steps are safe in a room that the tables show only part of. They're acted out in over
  1,000 rooms that have a cable in the wrong port, and often a pair crossed at one switch too.
- That the planner finds an order when there is one. On 4,500 rows, no order of a small
  repair's own steps does better. But the planner isn't exhaustive, and on other rows it can list as
  downtime a tangle that has a safe order.
- Keeping the work, each cable's status in the record, and what the picture shows as connected. Each
  is compared with a model of the room at every step of 1,000 rows or more.
- Which repairs are offered a Skip, that a skip lasts and ends when it should, and that putting the
  last one back gives the usual steps where it can. On over 1,300 rows, steps are ticked, unticked,
  skipped and put back at random, and the technician acts out each copy.
- That saved ticks still mean the same steps. A test fails if the steps of 4,500 rows change, and
  another if edition 2's steps, which an older job's are compared with, can't be made again.
- Speed. The largest rows in the tests have 400 servers, with the same slip at each, and a checklist
  for one takes a second or two. With 800 it took about four. Other huge tangles can take far
  longer, such as 400 crossed servers that each have a spare management port.
- The rest of what the page says and draws, on examples.

## The code

| In site/src | |
|-|-|
| rules/ | Cables, devices' roles, paths, doubts, unchecked cables, steps, and the proved sequence |
| reading/ | From text to cables, and back to an updated plan |
| compare/ | From two sets of cables to named differences |
| repair/ | The planner, waiting, downtime, and the checklist's words |
| job/ | What's saved, skipping, and what follows from them |
| drawing/ | The geometry of the pictures |
| compare/proofs/, repair/proofs/ | The lemmas behind a file's claims |
| views/, state.stet, app.stet | The page |

The page uses Stet's look, tabs, dialog, toasts, icons, combobox, uploads, code_view, zoomable,
diff_view and data_table. It leaves out sortable, since a checklist's order mustn't be changed by
hand, and panes, since its columns have to stack on a phone. It leaves out undo too, since a
decision is taken back by pressing it again, and a tick stands for something done to a real cable.
