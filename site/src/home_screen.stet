// The first screen shows which runs can go ahead, and which are waiting for an owner.
import icons { Icon }
import widgets/tabs
import ../../src/runs { ListedRun }
import ./first_steps { FirstSteps }
import ./layout { Shell }
import ./run_table { RunTable }
import ./wording

// These are in the address. `settled` is the tab "On record", and isn't about settling warnings.
type Tab = open | settled

fn is_on_record(listed: ListedRun) -> Bool { listed.status is :recorded | :canceled }

view Home(edit tab: Tab = :open) at "/" in Shell {
  live listed = await Server.runs.list()

  <title>"Print runs"</title>
  <header>
    <hgroup>
      <h1>"Print runs"</h1><p>"What can go to press, and who is holding up the rest."</p>
    </hgroup>
    <a class="button primary" href="/editions">
      <Icon name={icons.search_check}/>"Check an edition"
    </a>
  </header>
  if @listed.is_empty() { <FirstSteps/> } else { <Board listed={@listed} tab={edit @tab}/> }
}

view Board(listed: [ListedRun], edit tab: Tab) {
  live open = listed.filter(it => not is_on_record(it))
  live on_record = listed.filter(is_on_record)

  <Totals open={@open}/>
  <tabs.Tabs
    id="runs"
    aria-label="Which runs"
    items={Tab.all}
    selected={@tab}
    on.select={@tab = value}
  >
    view label(item) {
      match item {
        :open => "Open ({@open.size})"
        :settled => "On record ({@on_record.size})"
      }
    }
  </tabs.Tabs>
  <tabs.Panel id="runs">
    match @tab {
      :open => <RunTable listed={@open} order="date" empty="No runs are waiting."/>
      :settled => <RunTable
        listed={@on_record}
        order="-date"
        empty="No runs have been recorded yet."
      />
    }
  </tabs.Panel>
}

view Totals(open: [ListedRun]) {
  live cleared = open.filter(it => it.status == :cleared)
  live blocked = open.filter(it => it.status == :blocked)
  live owners = Set.of(@blocked.flat_map(it => copy it.owners_to_ask))

  <dl class="stats">
    <div>
      <dt>"Cleared to record"</dt>
      <dd>"{@cleared.size}"</dd>
      <dd class="success">"{copies_in(@cleared)} ready"</dd>
    </div>
    <div>
      <dt>"Blocked"</dt>
      <dd>"{@blocked.size}"</dd>
      <dd class.danger={@blocked.size > 0}>"{copies_in(@blocked)} held back"</dd>
    </div>
    <div>
      <dt>"Owners to ask"</dt>
      <dd>"{@owners.size}"</dd>
      <dd><a href="/owners">"See what to ask for"</a></dd>
    </div>
  </dl>
}

fn copies_in(listed: [ListedRun]) -> Text {
  wording.copies(listed.sum(it => Int(it.run.printing.copies)))
}
