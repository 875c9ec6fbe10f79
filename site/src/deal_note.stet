// A license's fee and notes, which only rights staff are sent.
import editing { Draft }
import icons { Icon }
import ../../src/deals
import ../../src/licenses { LicenseCard }
import ../../src/rows { DealDetails }
import ./buttons { EditButton }
import ./forms { Field, FormButtons, FormDialog }

pub view DealNote(license: LicenseCard) {
  live found = Server.deals.of_license(license.id)
  var is_editing = false

  deal = @found else return

  <div class="deal">
    <span role="img" aria-label="Only for rights staff" data-tip="Only rights staff see this">
      <Icon name={icons.lock}/>
    </span>
    <p>
      if deal == (DealDetails {}) { <span class="muted">"No fee or notes yet"</span> }
      if not deal.fee.is_blank() { <b>"{deal.fee} "</b> }
      {deal.notes}
    </p>
    <EditButton
      label="Fee and notes for {license.details.reference}"
      on.click={@is_editing = true}
    />
  </div>
  if @is_editing {
    <DealEditor license_id={license.id} deal={deal} on.close={@is_editing = false}/>
  }
}

view DealEditor(license_id: Text, deal: DealDetails, on.close) {
  var draft = Draft.of(deal)

  <FormDialog title="Fee and notes" on.close={on.close()}>
    <form
      edits={edit @draft}
      key={license_id}
      data-never-store=""
      on.submit={
        await Server.deals.update(license_id, form)
        on.close()
      }
    >
      <Field
        label="Fee"
        value={edit @draft.fee}
        placeholder="Such as $450, or 2¢ a copy"
        autofocus
      />
      <label>"Notes" <textarea rows="4" value={edit @draft.notes}></textarea></label>
      <small class="muted">"Only rights staff and admins can see these."</small>
      <FormButtons submit="Save" on.cancel={on.close()}/>
    </form>
  </FormDialog>
}
