# Cables Against the Plan

A web page for checking a newly wired row of racks. It compares the cabling plan with the links
that the switches report, and makes a repair checklist that keeps working racks connected. It has
no server, and the job is saved in your browser.

It's written in Stet, whose pages are experimental. This one has been tried only in Chromium.

    stet run --watch    # serves it at http://127.0.0.1:8080
    stet test           # runs the tests, some of them in Chromium
    stet prove          # proves the claims
    stet release        # writes the site to site/dist

## Using it

The page opens on an example row. Press **New job** for your own.

1. **Paste** the plan and the report.
2. **Decide** on each difference: accept it into the plan, or mark it for repair. The kinds are an
   equivalent port, a crossed pair, a shifted bundle, a wrong port, a missing cable and an
   unplanned cable.
3. **Repair** by ticking off the checklist, which you can first rehearse on the picture of the row.
4. **Record** the result: your plan with the accepted differences written in, and where each cable
   stands.

A plan looks like this:

    core: spine-1 spine-2               # what a rack has to stay connected to
    rack A1: leaf-a1 kvm-a1
    spare: spine-*:Eth11-12 kvm-a1:Eth2 # ports that may carry a temporary link
    equivalent: leaf-*:Eth49-52         # on each switch, any of these will do

    spine-1:Eth1 leaf-a1:Eth49
    spine-2,Eth1,leaf-a1,Eth50          # four spreadsheet columns work too
    leaf-a1:Eth48 kvm-a1:Eth1

The report has cables in the same forms, or the tables that `show lldp neighbors` prints, each
under its switch's prompt. That reader is modeled on Arista's and Cisco's columns, and hasn't been
tried on a real switch.

## Its rules

- **No port ever holds two cables,** at any step. A cable with one end out still fills its other
  port.
- **The checklist never cuts off a rack that was connected.** It keeps every switch connected, so
  one of a rack's two can't stand in for the other. That includes a switch that an earlier step
  connected.
- **A repair with no safe order is listed separately,** as needing downtime, with what would go
  down. None of its steps are in the checklist.

The brief left these open, and this is what was decided:

- Connected means having a path of cables to any core switch. Each core switch is taken to have its
  own way out, and any device with two cables to pass traffic between them, even a server. The page
  knows nothing of VLANs, routing or capacity, or of a cable that the report leaves out.
- Nothing is guessed. There's no checklist until the core is named, and only ports that the plan
  lists are spare or equivalent. Nothing is compared while a line can't be read.
- Differences that share a port are decided together, so that accepting one can't take a port that
  another needs. If one cable of a bundle can't be moved safely, the whole bundle needs downtime.
- Steps are ticked in order, and the first tick locks the plan, the report and the decisions. To
  unlock them, untick everything, or keep the work, which rewrites the report to match the ticks.
- A bundle that's shifted at both ends looks to the switches like one cable out of place, and is
  shown and repaired as that.

## What's proved

The planner only proposes steps. Each has to pass `Sequence.take_step`
(site/src/rules/sequence.stet), and these hold for any cables and any steps that are proposed:

- After each numbered step, every port holds one plug or none.
- No numbered step cuts off a switch that was connected before it. Being cut off is defined apart
  from the code that searches for paths, and that search is proved to agree with it exactly.
- A step is refused only if it would cut off a switch, or `is_possible` says that its ports don't
  allow it. That `is_possible` isn't too strict is only tested.
- The checklist's steps are the ones that passed, starting from the report's cables and the plan's
  core.

It's also proved that the cables read from a plan or a report never share a port, that a port
offered as spare is listed as one and has no planned cable, and that a job takes only the next tick
and refuses edits and decisions while it has any.

## What's only tested

- Reading the texts, including that two spellings of a port are the same port. The proofs are about
  the cables as they were read.
- Naming the differences, and writing accepted ones into the plan.
- That the checklist finishes each repair that it begins, borrows only spare ports, and takes its
  temporary links out. A separate model of the room acts out the checklists of 1,500 random rows.
- The steps that are listed for downtime, which the same model acts out.
- That the planner finds an order when there is one. On those rows, no order of a small
  repair's own steps does better. But the planner isn't exhaustive, and on other rows it can list as
  downtime a tangle that has a safe order.
- All that the page says and draws. The largest row tried has 720 cables, 440 of them wrong, and
  its checklist took about a second to make.

## The code

| In site/src | |
|-|-|
| rules/ | Cables, paths to the core, steps, and the proved sequence |
| reading/ | From text to cables, and back to an updated plan |
| compare/ | From two sets of cables to named differences |
| repair/ | The planner, and the checklist's words |
| job/ | What's saved, and what follows from it |
| drawing/ | The geometry of the pictures |
| views/, state.stet, app.stet | The page |

The page uses Stet's look, tabs, dialog, toasts, icons, combobox, uploads, code_view, zoomable,
diff_view and data_table. It leaves out sortable, since a checklist's order mustn't be changed by
hand, and panes, since its columns have to stack on a phone. It leaves out undo too, since a decision
is taken back by pressing it again, and a tick stands for something done to a real cable.
