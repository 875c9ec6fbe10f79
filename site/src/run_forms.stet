// The dialogs that change a proposed run, and cancel, settle or give a figure to a recorded one.
import calls
import ../../share/terms { Copies, Printing }
import ../../src/deliveries { FigureCount }
import ../../src/rows { Reason }
import ../../src/run_reports { Figure }
import ../../src/runs { RunCard }
import ./forms { Field, FormButtons, FormDialog }
import ./printing_fields { PrintingFields }
import ./wording

pub view ReviseDialog(printing: Printing, on.save: Printing, on.close) {
  <FormDialog title="Change the proposal" on.close={on.close()}>
    // allow(unchecked-edit): It's saved with a Seen of the run, so it can't undo anyone's change.
    <form
      on.submit={
        await on.save(form)
        on.close()
      }
    >
      <PrintingFields id="country-of-run" initial={printing}/>
      <FormButtons submit="Save" on.cancel={on.close()}/>
    </form>
  </FormDialog>
}

pub view CancelDialog(copies: Int, is_delivered: Bool, on.confirm: Reason, on.close) {
  fn confirm(reason: Reason) {
    await on.confirm(reason)
    await on.close()
  }

  <FormDialog title="Cancel this run?" on.close={on.close()}>
    <form on.submit={await confirm(form)}>
      if is_delivered {
        <p><b>"The printer has delivered {wording.copies(copies)}."</b></p>
      }
      <p>
        "This gives {wording.copies(copies)} back to each license, and can't be undone. Only do it if the books haven't been printed."
      </p>
      <Field label="Reason" name="reason" required autofocus/>
      <footer>
        <button type="button" on.click={on.close()}>"Keep it"</button>
        <button class="danger">"Cancel the run"</button>
      </footer>
    </form>
  </FormDialog>
}

pub view SettleDialog(on.confirm: Reason, on.close) {
  fn confirm(reason: Reason) {
    await on.confirm(reason)
    await on.close()
  }

  <FormDialog title="Settle this run's warnings?" on.close={on.close()}>
    <form on.submit={await confirm(form)}>
      <p>
        "The run will be listed as recorded, with the same pictures, licenses and copies. Its record will show everyone the warnings and your reason. This can't be undone."
      </p>
      <Field label="Reason" name="reason" required autofocus/>
      <FormButtons submit="Settle" on.cancel={on.close()}/>
    </form>
  </FormDialog>
}

pub view DeliveryDialog(run: RunCard, figures: [Figure], on.close) {
  // This is here, and not beside the button, so that only a figure since the form opened stops it.
  live decision = calls.deciding_on(FigureCount { run_id: run.id, count: figures.size })

  fn save(copies: Copies) {
    await Server.deliveries.enter(@decision.seen, copies)
    await on.close()
  }

  <FormDialog title="What did the printer deliver?" on.close={on.close()}>
    <form on.submit={await save(form)}>
      <p>
        "The order was for {wording.copies(run.printing.copies)}. The run will count as your figure against each of its licenses. Every figure stays on its record, so correct a mistake by entering another."
      </p>
      if figures.last() is some(newest) {
        <p><b>"The newest figure is {newest.copies.with_commas()}, from {newest.name}."</b></p>
      }
      <Field label="Copies delivered" name="copies" inputmode="numeric" required autofocus/>
      <FormButtons submit="Save" on.cancel={on.close()}/>
    </form>
  </FormDialog>
}
