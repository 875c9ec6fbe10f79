// The dialogs that enter a license and amend one.
import editing { Draft }
import text_search
import widgets/combobox { Option }
import ../../share/countries { Country, european_union }
import ../../share/terms { Territory }
import ../../src/licenses { LicenseCard }
import ../../src/pictures { PictureCard }
import ../../src/rows { LicenseDetails }
import ./forms { Field, FormButtons, FormDialog }
import ./printing_fields { option_for }

pub view NewLicense(picture: PictureCard, on.close) {
  var draft = Draft<LicenseDetails>.blank()

  <FormDialog title="New license for “{picture.details.title}”" on.close={on.close()}>
    <form
      edits={edit @draft}
      key={picture.id}
      on.submit={
        _ = await Server.licenses.add(picture.id, form)
        on.close()
      }
    >
      <LicenseFields license={edit @draft}/>
      <FormButtons submit="Add" on.cancel={on.close()}/>
    </form>
  </FormDialog>
}

pub view LicenseEditor(license: LicenseCard, on.close) {
  var draft = Draft.of(license.details)

  <FormDialog title="License {license.details.reference}" on.close={on.close()}>
    <form
      edits={edit @draft}
      key={license.id}
      on.submit={
        await Server.licenses.amend(license.id, form)
        on.close()
      }
    >
      <LicenseFields license={edit @draft}/>
      <FormButtons submit="Save" on.cancel={on.close()}/>
    </form>
  </FormDialog>
}

pub view LicenseFields(edit license: Draft<LicenseDetails>, is_agreement: Bool = false) {
  <Field
    label="Reference"
    value={edit @license.reference}
    placeholder="The contract or invoice number"
    required
    autofocus
  />
  <TerritoryField territory={edit @license.terms.territory}/>
  <div class="fields">
    <Field label="First day" type="date" value={edit @license.terms.first_day} required/>
    <Field label="Last day" type="date" value={edit @license.terms.last_day} required/>
    <Field label="Copy limit" inputmode="numeric" value={edit @license.terms.copy_limit} required/>
  </div>
  <small class="muted">
    "Both days count. The limit is for all editions together."
    if is_agreement { " Each picture has its own count." }
  </small>
}

view TerritoryField(edit territory: Draft<Territory>) {
  <fieldset class="row">
    <legend>"Where it applies"</legend>
    <label>
      <input type="radio" name="territory" value="only" checked={edit @territory}/>
      "Certain countries"
    </label>
    <label>
      <input type="radio" name="territory" value="worldwide" checked={edit @territory}/>"Worldwide"
    </label>
  </fieldset>
  if @territory.only.is_on() { <CountryPicker territory={edit @territory}/> }
}

const whole_union = Option { value: "european_union", label: "European Union (adds its members)" }

fn all_options() -> List<Option> { [whole_union] + Country.all.map(option_for) }

fn countries_in(options: [Option]) -> List<Country> {
  Country.all.filter(country => {
    options.has(option_for(country)) or (options.has(whole_union) and european_union.has(country))
  })
}

fn is_named(option: Option, typed: Str) -> Bool {
  text_search.fold(option.label) == text_search.fold(typed)
}

// Enter takes the first option, so the one whose whole name is typed goes first. The list leaves
// out a country that's chosen, which needs a stand-in, or a second "Sudan" would add South Sudan.
fn options_for(typed: Str, chosen: [Option]) -> List<Option> {
  repeated = chosen.filter(it => is_named(it, typed))
  stand_ins = repeated.map(it => Option { value: "", label: "{it.label} (already chosen)" })
  found = all_options().filter(it => text_search.contains(it.label, typed))
  stand_ins + found.sorted_by(it => not is_named(it, typed))
}

fn not_chosen(typed: Str) -> Text {
  "“{typed}” hasn't been chosen. Choose a country from the list, or clear the field."
}

view CountryPicker(edit territory: Draft<Territory>) {
  var search = ""
  var restarts = 0  // The field keeps its own text, so it's emptied by starting it over.
  live typed = Text(@search.trim())
  live chosen = @territory.only.filter_map(country => country.value()).map(option_for)

  fn choose(options: [Option]) {
    @territory.only.clear()
    for country in countries_in(options) { @territory.only.push(Draft.of(country)) }
  }

  // The field only takes Enter while its list is open.
  fn choose_by_name(key: KeyEvent) {
    named = all_options().first_where(it => is_named(it, @typed)) else return
    key.prevent_default()
    choose(@chosen + [named])
    @search = ""
    @restarts += 1
  }

  <div on.keydown.enter={if event.in_text_field { choose_by_name(event) }}>
    <combobox.MultiSelect
      key={@restarts}
      aria-label="Countries"
      placeholder="Type a country"
      autofocus={@restarts > 0}
      chosen={@chosen}
      options={options_for(@typed, @chosen)}
      form-part={edit @territory.only}
      form-problem={if not @typed.is_empty() { not_chosen(@typed) }}
      on.search={@search = value}
      on.change={choose(value)}
    />
  </div>
}
