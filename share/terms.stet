// What a license allows, and what a print run asks for.
import time { Date }
import ./countries { Country }

// The upper limit is far beyond any textbook, and lets copies be added up without overflow.
pub type Copies = Int where 1 <= it <= 1_000_000_000, "Enter a number from 1 to 1,000,000,000."

pub type Countries = List<Country> where not it.is_empty(), "Choose at least one country."
pub type Territory = worldwide | only(countries: Countries)

// Both the first day and the last are included.
pub data Terms { territory: Territory, first_day: Date, last_day: Date, copy_limit: Copies }
  where first_day <= last_day, "A license can't end before it starts."

pub data Printing { country: Country, date: Date, copies: Copies }

pub fn Territory.includes(self, country: Country) -> Bool {
  match self {
    :worldwide => true
    :only(countries) => countries.has(country)
  }
}

pub fn Territory.in_words(self) -> Text {
  match self {
    :worldwide => "Worldwide"
    :only(countries) => countries.map(country => Text(country.label)).join(", ")
  }
}
