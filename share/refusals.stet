// The refusals that either the page or the server may give, depending on which notices first.

pub fn license_swapped(title: Str) -> Text {
  "Nothing was recorded, since “{title}” would now be charged to another license than you were "
    + "shown. Look at the new verdict, and try again."
}
