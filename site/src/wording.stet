// The words for values that several screens show.
import locale
import ../../share/terms { Printing, Terms, Territory }
import ../../src/editions { EditionCard }
import ../../src/licenses { Status }
import ../../src/roles { Role }
import ../../src/rows { PictureDetails, PictureKind }

pub table role(held: Role) -> Str {
  :reader => "Reader"
  :editor => "Production editor"
  :rights => "Rights staff"
  :admin  => "Admin"
}

pub table kind(of_picture: PictureKind) -> Str {
  :photograph   => "Photograph"
  :illustration => "Illustration"
  :artwork      => "Artwork"
  :map          => "Map"
  :diagram      => "Diagram"
}

pub fn credit(picture: PictureDetails, owner: Str) -> Text {
  if picture.credit.is_blank() { "© {owner}" } else { picture.credit }
}

pub table status(of_license: Status) -> Str {
  :in_force    => "In force"
  :running_low => "Running low"
  :ending_soon => "Ending soon"
  :not_started => "Not started"
  :used_up     => "Used up"
  :ended       => "Ended"
  :withdrawn   => "Withdrawn"
}

pub fn territory_in_brief(territory: Territory) -> Text {
  if territory is :only(countries) and countries.size > 2 { return "{countries.size} countries" }
  territory.in_words()
}

pub fn period(terms: Terms) -> Text {
  "{locale.date(terms.first_day)} – {locale.date(terms.last_day)}"
}

pub fn edition(card: EditionCard) -> Text { "{card.details.title}, {card.details.name}" }

pub fn copies(count: Int) -> Text { count.with_noun("copy", "copies") }

pub fn printing(run: Printing) -> Text {
  "{copies(run.copies)} in {run.country.in_sentence()} on {locale.date(run.date)}"
}
