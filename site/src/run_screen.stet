// One print run. While it's proposed this shows its verdict, and afterward its record.
import calls
import icons { Icon }
import locale
import router
import ../../src/account
import ../../src/ledger
import ../../src/printed_runs
import ../../src/run_reports { Figure, Record, Step }
import ../../src/runs { RunCard }
import ./buttons { DeleteButton, confirm_delete }
import ./layout { Shell }
import ./record_button { RecordButton }
import ./run_forms { CancelDialog, DeliveryDialog, ReviseDialog, SettleDialog }
import ./run_record { RunRecord }
import ./verdict { VerdictReport }
import ./wording

view RunScreen(id: Text) at "/runs/{id}" in Shell {
  live me = await Server.account.me()
  live report = await Server.run_reports.one(id)
  live run = @report.order.run
  live decision = calls.deciding_on(@report.order)
  live may_edit = @me.may.has(:manage_printing) and @run.stage == :proposed

  <title>"A run of {wording.edition(@report.edition)}"</title>
  <header>
    <hgroup>
      <h1>{wording.printing(@run.printing)}</h1>
      <p>
        <a href="/editions/{@report.edition.id}?tab=pictures">{wording.edition(@report.edition)}</a>
      </p>
    </hgroup>
    if @may_edit { <ProposalButtons run={@run}/> }
  </header>
  <div class="stack report">
    match @report.finding {
      :proposal(judged) => <VerdictReport verdict={judged}>
        if @may_edit {
          <RecordButton
            key={(@run, @report.order.picture_ids)}
            seen={@decision.seen}
            verdict={judged}
          />
        }
      </VerdictReport>
      :record(record) => <RunRecord record={record}>
        if @report.may_enter_figure { <DeliveryButton run={@run} figures={record.figures}/> }
        if @report.may_settle { <SettleButton run={@run}/> }
        <CancelButton run={@run} record={record} is_offered={@report.may_cancel}/>
      </RunRecord>
    }
    <History steps={@report.steps}/>
  </div>
}

view ProposalButtons(run: RunCard) {
  live decision = calls.deciding_on(run)
  var is_revising = false

  <div class="row tools">
    <button class="ghost" on.click={@is_revising = true}>
      <Icon name={icons.pencil}/>"Change"
    </button>
    <DeleteButton
      label="Delete proposal"
      on.click={
        if await confirm_delete("this proposal") {
          await Server.runs.drop(@decision.seen)
          router.replace("/")
        }
      }
    />
  </div>
  if @is_revising {
    <ReviseDialog
      printing={run.printing}
      on.save={await Server.runs.revise(@decision.seen, value)}
      on.close={@is_revising = false}
    />
  }
}

// A dialog that's open stays so when it's no longer offered, so that its press is told why.
view CancelButton(run: RunCard, record: Record, is_offered: Bool) {
  live decision = calls.deciding_on(run)
  var is_asking = false

  if is_offered {
    <button on.click={@is_asking = true}>"Cancel this run…"</button>
  }
  if @is_asking {
    <CancelDialog
      copies={record.counts_as}
      is_delivered={not record.figures.is_empty()}
      on.confirm={await Server.ledger.cancel(@decision.seen, value)}
      on.close={@is_asking = false}
    />
  }
}

view SettleButton(run: RunCard) {
  live decision = calls.deciding_on(run)
  var is_asking = false

  <button on.click={@is_asking = true}>"Settle the warnings…"</button>
  if @is_asking {
    <SettleDialog
      on.confirm={await Server.printed_runs.settle(@decision.seen, value)}
      on.close={@is_asking = false}
    />
  }
}

view DeliveryButton(run: RunCard, figures: [Figure]) {
  var is_entering = false

  <button on.click={@is_entering = true}>"Enter copies delivered…"</button>
  if @is_entering {
    <DeliveryDialog run={run} figures={figures} on.close={@is_entering = false}/>
  }
}

view History(steps: [Step]) {
  <ol class="history">
    for step in steps key step.stage {
      <li>"{step.name} {step.stage.name} this run on {locale.date_time(step.at)}."</li>
    }
    if steps.size == 1 { <li>"It reserves no copies until it's recorded."</li> }
  </ol>
}
