// The field for where a license or an agreement applies: worldwide, or in countries that are
// chosen.
import editing { Draft }
import text_search
import widgets/combobox { Option }
import ../../share/countries { Country, european_union }
import ../../share/terms { Territory }
import ./printing_fields { option_for }

pub view TerritoryField(edit territory: Draft<Territory>) {
  <fieldset class="row">
    <legend>"Where it applies"</legend>
    <label>
      <input type="radio" name="territory" value="only" checked={edit @territory}/>
      "Certain countries"
    </label>
    <label>
      <input type="radio" name="territory" value="worldwide" checked={edit @territory}/>"Worldwide"
    </label>
  </fieldset>
  if @territory.only.is_on() { <CountryPicker territory={edit @territory}/> }
}

// Enter chooses the option whose whole name is typed. Who hears the key depends on the list:
// - While it's open, MultiSelect does, and takes the highlighted option. That starts as the first,
//   so `open_list` puts the named one there, and an arrow can still move to another.
// - Once Tab or Escape has closed it, MultiSelect lets the key through to `enter_on_closed_list`.
view CountryPicker(edit territory: Draft<Territory>) {
  var search = ""
  var restarts = 0  // The field keeps its own text, so it's emptied by starting it over.
  live typed = Text(@search.trim())
  live chosen = @territory.only.filter_map(country => country.value()).map(option_for)

  fn choose(options: [Option]) {
    wanted = Set.of(options.flat_map(countries_of))
    @territory.only.clear()
    for country in Country.all {
      if wanted.has(country) { @territory.only.push(Draft.of(country)) }
    }
  }

  // If no whole name is typed, the key goes on to send the form.
  fn enter_on_closed_list(key: KeyEvent) {
    named = all_options().first_where(it => is_named(it, @typed)) else return
    key.prevent_default()
    choose(@chosen + [named])
    @search = ""
    @restarts += 1
  }

  <div on.keydown.enter={if event.in_text_field { enter_on_closed_list(event) }}>
    <combobox.MultiSelect
      key={@restarts}
      aria-label="Countries"
      placeholder="Type a country"
      autofocus={@restarts > 0}
      chosen={@chosen}
      options={open_list(@typed, @chosen)}
      form-part={edit @territory.only}
      form-problem={if not @typed.is_empty() { not_chosen(@typed) }}
      on.search={@search = value}
      on.change={choose(value)}
    />
  </div>
}

fn not_chosen(typed: Str) -> Text {
  "“{typed}” hasn't been chosen. Choose a country from the list, or clear the field."
}

// ## The options

const whole_union = Option { value: "european_union", label: "European Union (adds its members)" }

// MultiSelect leaves a chosen country out of its list, so Enter after a second "Sudan" would add
// South Sudan. A stand-in with this value takes its place, and choosing that adds nothing.
const already_chosen = "already_chosen"

fn countries_of(option: Option) -> List<Country> {
  if option.value == already_chosen { return [] }
  if option == whole_union { return european_union }
  [Country.from_name(option.value) else panic("every other option is a country")]
}

fn all_options() -> List<Option> { [whole_union] + Country.all.map(option_for) }

fn is_named(option: Option, typed: Str) -> Bool {
  text_search.fold(option.label) == text_search.fold(typed)
}

fn open_list(typed: Str, chosen: [Option]) -> List<Option> {
  repeated = chosen.filter(it => is_named(it, typed))
  stand_ins =
    repeated.map(it => Option { value: already_chosen, label: "{it.label} (already chosen)" })
  found = all_options().filter(it => text_search.contains(it.label, typed))
  stand_ins + found.sorted_by(it => not is_named(it, typed))
}
