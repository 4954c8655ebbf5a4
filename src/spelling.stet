// Telling whether two people have written the same name or reference.
import unicode

// Pasted text brings odd spaces and invisible marks, and some keyboards type full-width letters.
pub fn key(text: Str) -> Text {
  var visible = ""
  for letter in text.chars {
    if not unicode.is_default_ignorable(letter) { visible.push_char(letter) }
  }

  unicode.name_key(unicode.words(unicode.nfkc(visible)).join(" "))
}
