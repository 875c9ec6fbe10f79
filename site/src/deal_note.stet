// The fee and notes of a license or an agreement, which only rights staff are sent.
import calls { Edit }
import editing { Draft }
import icons { Icon }
import ../../src/agreements { AgreementCard }
import ../../src/deals
import ../../src/licenses { LicenseCard }
import ../../src/rows { DealDetails }
import ./buttons { EditButton }
import ./forms { Field, FormButtons, FormDialog }

pub view LicenseDeal(license: LicenseCard) {
  live found = Server.deals.of_license(license.id)

  deal = @found else return

  <DealNote
    id={license.id}
    reference={license.details.reference}
    deal={deal}
    on.save={await Server.deals.update(license.id, value)}
  />
}

pub view AgreementDeal(agreement: AgreementCard) {
  live found = Server.deals.of_agreement(agreement.id)

  deal = @found else return

  <DealNote
    id={agreement.id}
    reference={agreement.details.reference}
    deal={deal}
    on.save={await Server.deals.update_agreement(agreement.id, value)}
  />
}

view DealNote(id: Text, reference: Str, deal: DealDetails, on.save: Edit<DealDetails>) {
  var is_editing = false

  <div class="deal">
    <span role="img" aria-label="Only for rights staff" data-tip="Only rights staff see this">
      <Icon name={icons.lock}/>
    </span>
    <p>
      if deal == (DealDetails {}) { <span class="muted">"No fee or notes yet"</span> }
      if not deal.fee.is_blank() { <b>"{deal.fee} "</b> }
      {deal.notes}
    </p>
    <EditButton label="Fee and notes for {reference}" on.click={@is_editing = true}/>
  </div>
  if @is_editing {
    <DealEditor id={id} deal={deal} on.save={await on.save(value)} on.close={@is_editing = false}/>
  }
}

view DealEditor(id: Text, deal: DealDetails, on.save: Edit<DealDetails>, on.close) {
  var draft = Draft.of(deal)

  <FormDialog title="Fee and notes" on.close={on.close()}>
    <form
      edits={edit @draft}
      key={id}
      data-never-store=""
      on.submit={
        await on.save(form)
        on.close()
      }
    >
      <Field
        label="Fee"
        value={edit @draft.fee}
        placeholder="Such as $450, or 2¢ a copy"
        autofocus
      />
      <label>"Notes" <textarea rows="4" value={edit @draft.notes}></textarea></label>
      <small class="muted">"Only rights staff and admins can see these."</small>
      <FormButtons submit="Save" on.cancel={on.close()}/>
    </form>
  </FormDialog>
}
