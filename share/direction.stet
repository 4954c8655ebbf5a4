// Keeping what someone typed in its own order, when it may run from right to left.
import unicode

// Does for plain text what <bdi> does in markup: the text keeps its own order, and doesn't disturb
// its neighbors'. Most text has no need of the invisible marks, and gets none.
pub fn isolated(text: Str) -> Text {
  if text.chars.any(may_turn_text) { "\u{2068}{text}\u{2069}" } else { text }
}

// These are Unicode's blocks for right-to-left scripts, and then its marks that set a direction.
fn may_turn_text(letter: Char) -> Bool {
  letter is '\u{590}'..='\u{8ff}' | '\u{fb1d}'..='\u{fdff}' | '\u{fe70}'..='\u{fefc}'
    or letter is '\u{10800}'..='\u{10fff}' | '\u{1e800}'..='\u{1efff}'
    or letter is '\u{200f}' | '\u{202a}'..='\u{202e}' | '\u{2066}'..='\u{2068}'
}

expect isolated("King’s Head") == "King’s Head"
expect isolated("7 ימים") == "\u{2068}7 ימים\u{2069}"

// Groups of Arabic digits run right to left even on their own, and so do any that follow a Hebrew
// word. So a phone number is drawn in these pieces, from left to right. Each says whether it's a
// word, which keeps its own order. Invisible marks are left out, since a pasted number may have one
// that would turn it around.
pub fn words_and_digits(phone: Str) -> List<(Bool, Text)> {
  var pieces = List<(Bool, Text)>()
  for letter in phone.chars {
    if unicode.is_default_ignorable(letter) { continue }
    is_word = unicode.is_letter(letter) or unicode.mark_category(letter) is not none
    if pieces.last()?.0 != is_word { pieces.push((is_word, "")) }
    pieces[pieces.size - 1].1.push_char(letter)
  }

  pieces
}

expect words_and_digits("\u{202b}03 520 ext.2\u{202c}")
  == [(false, "03 520 "), (true, "ext"), (false, ".2")]
