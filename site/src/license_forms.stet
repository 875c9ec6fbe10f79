// The dialogs that enter a license and amend one.
import editing { Draft }
import text_search
import widgets/combobox { Option }
import ../../share/countries { Country, european_union }
import ../../share/terms { Territory }
import ../../src/licenses { LicenseCard }
import ../../src/pictures { PictureCard }
import ../../src/rows { LicenseDetails }
import ./forms { Field, FormButtons, FormDialog }
import ./printing_fields { option_for }

pub view NewLicense(picture: PictureCard, on.close) {
  var draft = Draft<LicenseDetails>.blank()

  <FormDialog title="New license for “{picture.details.title}”" on.close={on.close()}>
    <form
      edits={edit @draft}
      key={picture.id}
      on.submit={
        _ = await Server.licenses.add(picture.id, form)
        on.close()
      }
    >
      <LicenseFields license={edit @draft}/>
      <FormButtons submit="Add" on.cancel={on.close()}/>
    </form>
  </FormDialog>
}

pub view LicenseEditor(license: LicenseCard, on.close) {
  var draft = Draft.of(license.details)

  <FormDialog title="License {license.details.reference}" on.close={on.close()}>
    <form
      edits={edit @draft}
      key={license.id}
      on.submit={
        await Server.licenses.amend(license.id, form)
        on.close()
      }
    >
      <LicenseFields license={edit @draft}/>
      <FormButtons submit="Save" on.cancel={on.close()}/>
    </form>
  </FormDialog>
}

pub view LicenseFields(edit license: Draft<LicenseDetails>, is_agreement: Bool = false) {
  <Field
    label="Reference"
    value={edit @license.reference}
    placeholder="The contract or invoice number"
    required
    autofocus
  />
  <TerritoryField territory={edit @license.terms.territory}/>
  <div class="fields">
    <Field label="First day" type="date" value={edit @license.terms.first_day} required/>
    <Field label="Last day" type="date" value={edit @license.terms.last_day} required/>
    <Field label="Copy limit" inputmode="numeric" value={edit @license.terms.copy_limit} required/>
  </div>
  <small class="muted">
    "Both days count. The limit is for all editions together."
    if is_agreement { " Each picture has its own count." }
  </small>
}

view TerritoryField(edit territory: Draft<Territory>) {
  <fieldset class="row">
    <legend>"Where it applies"</legend>
    <label>
      <input type="radio" name="territory" value="only" checked={edit @territory}/>
      "Certain countries"
    </label>
    <label>
      <input type="radio" name="territory" value="worldwide" checked={edit @territory}/>"Worldwide"
    </label>
  </fieldset>
  if @territory.only.is_on() {
    <CountryPicker
      chosen={@territory.only.filter_map(country => country.value())}
      on.change={
        @territory.only.clear()
        for country in value { @territory.only.push(Draft.of(country)) }
      }
    />
  }
}

const whole_union = Option { value: "european_union", label: "European Union (adds its members)" }

fn countries_in(options: [Option]) -> List<Country> {
  Country.all.filter(country => {
    options.has(option_for(country)) or (options.has(whole_union) and european_union.has(country))
  })
}

view CountryPicker(chosen: List<Country>, on.change: List<Country>) {
  var search = ""
  live offered = [whole_union] + Country.all.map(option_for)

  <combobox.MultiSelect
    aria-label="Countries"
    placeholder="Type a country"
    chosen={chosen.map(option_for)}
    options={@offered.filter(option => text_search.contains(option.label, @search))}
    on.search={@search = value}
    on.change={on.change(countries_in(value))}
  />
}
