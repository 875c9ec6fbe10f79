// The named fields from which a form reads a Printing.
import text_search
import widgets/combobox { Option }
import ../../share/countries { Country }
import ../../share/terms { Printing }
import ./forms { Field }

pub fn option_for(country: Country) -> Option {
  Option { value: country.name, label: country.label }
}

pub view PrintingFields(id: HtmlName, initial: Printing?) {
  var search = ""

  <div class="labeled">
    <label for={id}>"Country"</label>
    <combobox.SearchableSelect
      id={id}
      name="country"
      options={Country.all.filter(it => text_search.contains(it.label, @search)).map(option_for)}
      initial={initial.map(printing => option_for(printing.country))}
      placeholder="Type to search"
      required
      on.search={@search = value}
    />
  </div>
  <Field label="Print date" name="date" type="date" value={initial?.date} required/>
  <Field
    label="How many copies"
    name="copies"
    inputmode="numeric"
    value={initial?.copies}
    required
  />
}
