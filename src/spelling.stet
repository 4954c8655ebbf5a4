// Telling whether two people have written the same name or reference.
import unicode

pub fn key(text: Str) -> Text { unicode.name_key(text) }
