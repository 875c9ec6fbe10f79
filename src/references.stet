// When two references name the same contract. They're often pasted, so the same one can come with
// other spaces and dashes, or with characters that nobody can see.
import unicode

// References have the same key if they differ only in their capitals, spaces, invisible characters
// or kinds of dash.
pub fn comparison_key(reference: Str) -> Text {
  var shown = ""
  for c in reference.chars {
    if not is_blank(c) {
      shown.push_char(if is_dash(c) { '-' } else { c })
    }
  }

  unicode.name_key(shown)
}

// Unicode's own lists leave out the empty Braille cell, and the marks around an annotation.
fn is_blank(c: Char) -> Bool {
  c.is_space()
    or unicode.is_default_ignorable(c)
    or unicode.category(c) == :control
    or c is '\u{2800}' | '\u{fff9}'..='\u{fffb}'
}

// Unicode's dash punctuation leaves out the minus signs, the hyphen bullet and the swung dash.
fn is_dash(c: Char) -> Bool {
  unicode.category(c) == :dash_punctuation
    or c is '\u{2212}' | '\u{207b}' | '\u{208b}' | '\u{2d7}' | '\u{2796}' | '\u{2043}' | '\u{2053}'
}
