// The dialogs that change a proposed run, and cancel or settle a recorded one.
import ../../share/terms { Printing }
import ../../src/rows { Reason }
import ./forms { Field, FormButtons, FormDialog }
import ./printing_fields { PrintingFields }
import ./wording

pub view ReviseDialog(printing: Printing, on.save: Printing, on.close) {
  <FormDialog title="Change the proposal" on.close={on.close()}>
    // allow(unchecked-edit): It's saved with a Seen of the run, so it can't undo anyone's change.
    <form
      on.submit={
        await on.save(form)
        on.close()
      }
    >
      <PrintingFields id="country-of-run" initial={printing}/>
      <FormButtons submit="Save" on.cancel={on.close()}/>
    </form>
  </FormDialog>
}

pub view CancelDialog(copies: Int, on.confirm: Reason, on.close) {
  fn confirm(reason: Reason) {
    await on.confirm(reason)
    await on.close()
  }

  <FormDialog title="Cancel this run?" on.close={on.close()}>
    <form on.submit={await confirm(form)}>
      <p>
        "This gives {wording.copies(copies)} back to each license, and can't be undone. Only do it if the books haven't been printed."
      </p>
      <Field label="Reason" name="reason" required autofocus/>
      <footer>
        <button type="button" on.click={on.close()}>"Keep it"</button>
        <button class="danger">"Cancel the run"</button>
      </footer>
    </form>
  </FormDialog>
}

pub view SettleDialog(on.confirm: Reason, on.close) {
  fn confirm(reason: Reason) {
    await on.confirm(reason)
    await on.close()
  }

  <FormDialog title="Settle this run's warnings?" on.close={on.close()}>
    <form on.submit={await confirm(form)}>
      <p>
        "The run will be listed as recorded, with the same pictures, licenses and copies. Its record will show everyone the warnings and your reason. This can't be undone."
      </p>
      <Field label="Reason" name="reason" required autofocus/>
      <FormButtons submit="Settle" on.cancel={on.close()}/>
    </form>
  </FormDialog>
}
