// The words for values that several screens show.
import ../../src/roles { Role }

pub table role(held: Role) -> Str {
  :reader => "Reader"
  :editor => "Production editor"
  :rights => "Rights staff"
  :admin  => "Admin"
}
