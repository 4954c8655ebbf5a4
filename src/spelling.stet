// Telling whether two people have written the same name or reference.
import unicode

// Pasted text brings odd spaces and invisible marks, and some keyboards type full-width letters.
pub fn key(text: Str) -> Text {
  var visible = ""
  for letter in text.chars {
    if not unicode.is_default_ignorable(letter) { visible.push_char(letter) }
  }

  var plain = ""
  for letter in unicode.nfkc(visible).chars { plain.push_char(as_on_a_keyboard(letter)) }
  unicode.name_key(unicode.words(plain).join(" "))
}

// Mail, documents and phones put their own dashes and quotes in place of those that were typed.
fn as_on_a_keyboard(letter: Char) -> Char {
  match letter {
    '\u{2018}'..='\u{201b}' | '\u{2bc}' => '\''
    '\u{201c}'..='\u{201f}' | '\u{2e42}' => '"'

    // The minus signs, the hyphen bullet and the swung dash are in other categories.
    '\u{2212}' | '\u{2d7}' | '\u{2052}' | '\u{2796}' | '\u{2043}' | '\u{2053}' => '-'
    else => if unicode.category(letter) is :dash_punctuation { '-' } else { letter }
  }
}
