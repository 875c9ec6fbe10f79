// The dialogs that enter a license and amend one, and their fields, which an agreement's have too.
import editing { Draft }
import ../../src/licenses { LicenseCard }
import ../../src/pictures { PictureCard }
import ../../src/rows { LicenseDetails }
import ./country_field { TerritoryField }
import ./forms { Field, FormButtons, FormDialog }

pub view NewLicense(picture: PictureCard, on.close) {
  var draft = Draft<LicenseDetails>.blank()

  <FormDialog title="New license for “{picture.details.title}”" on.close={on.close()}>
    <form
      edits={edit @draft}
      key={picture.id}
      on.submit={
        _ = await Server.licenses.add(picture.id, form)
        on.close()
      }
    >
      <LicenseFields license={edit @draft}/>
      <FormButtons submit="Add" on.cancel={on.close()}/>
    </form>
  </FormDialog>
}

pub view LicenseEditor(license: LicenseCard, on.close) {
  var draft = Draft.of(license.details)

  <FormDialog title="License {license.details.reference}" on.close={on.close()}>
    <form
      edits={edit @draft}
      key={license.id}
      on.submit={
        await Server.licenses.amend(license.id, form)
        on.close()
      }
    >
      <LicenseFields license={edit @draft}/>
      <FormButtons submit="Save" on.cancel={on.close()}/>
    </form>
  </FormDialog>
}

pub view LicenseFields(edit license: Draft<LicenseDetails>, is_agreement: Bool = false) {
  <Field
    label="Reference"
    value={edit @license.reference}
    placeholder="The contract or invoice number"
    required
    autofocus
  />
  <TerritoryField territory={edit @license.terms.territory}/>
  <div class="fields">
    <Field label="First day" type="date" value={edit @license.terms.first_day} required/>
    <Field label="Last day" type="date" value={edit @license.terms.last_day} required/>
    <Field label="Copy limit" inputmode="numeric" value={edit @license.terms.copy_limit} required/>
  </div>
  <small class="muted">
    "Both days count. The limit is for all editions together."
    if is_agreement { " Each picture has its own count." }
  </small>
}
