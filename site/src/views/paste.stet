// The screen where the plan and the report are pasted.
import icons { Icon }
import uploads
import extra/code_view
import widgets/toasts
import ../reading/lines { Problem }
import ../state
import ./parts { Sentence }
import ./screens

const most_problems_shown = 6
const largest_file = 1_000_000

pub view PasteScreen() {
  <div class="editors">
    <Editor
      title="The plan"
      hint="What should be there"
      placeholder="core: spine-1\nspine-1:Eth1 leaf-a1:Eth49"
      text={state.plan_text}
      count={state.surveyed.plan.wiring.cables.size.with_noun("cable", "cables")}
      problems={state.surveyed.plan_problems}
      on.edit={state.set_plan(value)}
    />
    <Editor
      title="The report"
      hint="What the switches see"
      placeholder="spine-1:Eth2 leaf-a1:Eth49"
      text={state.report_text}
      count={state.surveyed.seen.cables.size.with_noun("link", "links")}
      problems={state.surveyed.report_problems}
      on.edit={state.set_report(value)}
    />
    <Guide/>
  </div>
}

view Editor(
  title: Str,
  hint: Str,
  placeholder: Str,
  text: Text,
  count: Str,
  problems: List<Problem>,
  on.edit: Text,
) {
  var draft = text
  live marks = marks_for(text, problems)

  task send_draft {
    restart on @draft

    if @draft != text { on.edit(@draft) }
  }

  // The text also changes with a new job, or from another tab.
  task follow_text {
    restart on text, state.is_locked

    @draft = text
  }

  action open(files: List<File>) {
    queue if running

    file = copy files.first() else return
    if state.is_locked { return }
    content = if Files.size(file) <= largest_file { await Files.read_text(file) } else { none }
    if content is some(found) {
      await on.edit(found)
    } else {
      toasts.show("That isn't a text file of up to 1 MB.", kind: :error)
    }
  }

  <section class="editor" aria-label={title + " editor"}>
    <header>
      <hgroup><h2>{title}</h2><p class="muted">{hint}</p></hgroup>
      <span class="badge count">{count}</span>
      <uploads.FileButton
        class="ghost small"
        aria-label="Open a file for {title.lower_ascii()}"
        multiple={false}
        disabled={state.is_locked}
        on.files={open(value)}
      >
        <Icon name={icons.folder_open}/>"Open"
      </uploads.FileButton>
    </header>
    <code_view.CodeField
      aria-label={title}
      placeholder={placeholder}
      disabled={state.is_locked}
      marks={@marks}
      value={edit @draft}
    />
    if not problems.is_empty() { <Problems problems={problems}/> }
  </section>
}

fn marks_for(text: Str, problems: [Problem]) -> List<code_view.Mark> {
  rows = text.lines()
  problems.map(it => code_view.Mark { line: it.line, start: 0, end: rows[it.line - 1].size })
}

view Problems(problems: [Problem]) {
  <ul class="problems" role="status">
    for problem in problems[..min(problems.size, most_problems_shown)] key problem.line {
      <li><strong>"Line {problem.line}: "</strong><Sentence text={problem.message}/></li>
    }
    if problems.size > most_problems_shown {
      <li>"And {problems.size - most_problems_shown} more."</li>
    }
  </ul>
}

view Guide() {
  <aside class="guide">
    <button
      class="primary"
      disabled={not state.surveyed.is_complete()}
      on.click={screens.show(:decide)}
    >
      "Compare"<Icon name={icons.arrow_right}/>
    </button>
    <h2>"What to paste"</h2>
    <dl>
      <dt>"spine-1:Eth1 leaf-a1:Eth49"</dt>
      <dd>
        "One cable to a line, on either side. Four spreadsheet columns work too: switch, port, "
        "switch, port. Ethernet1, Eth1 and et1 are the same port, and # starts a comment."
      </dd>
      <dt>"leaf-a1# show lldp neighbors"</dt>
      <dd>
        "The report can be the switches' own tables, each under its prompt: Arista's, Cisco's, or "
        "Junos's five columns. A long name in Cisco's may stand alone, with the rest of its row on "
        "the next line."
      </dd>
      <dt>"Et1 srv-1 3cec.ef12.34a1 120"</dt>
      <dd>
        "In a table, a neighbor's port may be a MAC address. Unless another row names that port, "
        "it's assumed from the plan and marked “(assumed)”, so a cable swapped between a server's "
        "own ports goes unnoticed."
      </dd>
      <dt>"leaf-a2#"</dt>
      <dd>
        "You needn't paste every table. A planned cable is not checked if neither of its devices "
        "has one, and nothing is reported in its ports. If just one of them holds another cable, "
        "Repair asks for a table first. A prompt with no rows is an empty table."
      </dd>
      <dt>"leaf-a1:Ma1 oob:Eth1"</dt>
      <dd>
        "A cable in a management port (Management, Mgmt, Ma, MgmtEth, fxp, me, bmc, ipmi, ilo or "
        "idrac, and then a number) is no path to the core. The exception is a device such as a "
        "power strip, whose cables in the plan and the report are all in its management ports. It "
        "counts as a host, and those cables do connect it."
      </dd>
    </dl>
    <h3>"The plan also describes the row"</h3>
    <dl>
      <dt>"core: spine-1 spine-2"</dt>
      <dd>"A rack is connected while its switches have a path to one of these."</dd>
      <dt>"host: srv-* nas-1"</dt>
      <dd>
        "Servers, and others that pass no traffic. Each is kept connected, but no path goes "
        "through it. A planned server that isn't listed is taken to pass traffic. A device that "
        "only the report has is taken for a host, unless a core pattern covers it."
      </dd>
      <dt>"management: oob-* leaf-*:em0"</dt>
      <dd>
        "Management switches, and more management ports. A path goes on from a management switch "
        "only to a power strip or another of its kind. One that isn't listed passes traffic."
      </dd>
      <dt>"rack A1: leaf-a1 kvm-a1"</dt>
      <dd>"A switch that's in no rack counts as a rack of its own."</dd>
      <dt>"spare: spine-1:Eth11-12"</dt>
      <dd>"Ports that are set up to carry a temporary link. No others are borrowed."</dd>
      <dt>"equivalent: leaf-*:Eth49-52"</dt>
      <dd>"On each switch, any of these ports will do in place of another."</dd>
    </dl>
  </aside>
}
