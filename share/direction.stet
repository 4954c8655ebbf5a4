// Putting what someone typed into a sentence, when it may run from right to left.

// Does for plain text what <bdi> does in markup: the text keeps its own order, and doesn't disturb
// its neighbors'. Most text has no need of the invisible marks, and gets none.
pub fn isolated(text: Str) -> Text {
  if text.chars.any(may_turn_text) { "\u{2068}{text}\u{2069}" } else { text }
}

// These are Unicode's blocks for right-to-left scripts, and then its marks that set a direction.
fn may_turn_text(letter: Char) -> Bool {
  letter is '\u{590}'..='\u{8ff}' | '\u{fb1d}'..='\u{fdff}' | '\u{fe70}'..='\u{fefc}'
    or letter is '\u{10800}'..='\u{10fff}' | '\u{1e800}'..='\u{1efff}'
    or letter is '\u{200f}' | '\u{202a}'..='\u{202e}' | '\u{2066}'..='\u{2068}'
}

expect isolated("King’s Head") == "King’s Head"
expect isolated("7 ימים") == "\u{2068}7 ימים\u{2069}"
