// The words for values that several screens show.
import ../../src/pictures { PictureCard }
import ../../src/roles { Role }
import ../../src/rows { PictureKind }

pub table role(held: Role) -> Str {
  :reader => "Reader"
  :editor => "Production editor"
  :rights => "Rights staff"
  :admin  => "Admin"
}

pub table kind(of_picture: PictureKind) -> Str {
  :photograph   => "Photograph"
  :illustration => "Illustration"
  :artwork      => "Artwork"
  :map          => "Map"
  :diagram      => "Diagram"
}

pub fn credit(picture: PictureCard) -> Text {
  if picture.details.credit.is_blank() { "© {picture.owner}" } else { picture.details.credit }
}
