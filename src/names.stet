// When two covers, two branches or two events count as having one name.
import unicode

// Capitals don't count, and nor does the kind or number of spaces between words, since a page shows
// those alike.
pub fn is_same_name(a: Str, b: Str) -> Bool { key_of(a) == key_of(b) }

fn key_of(name: Str) -> Text { unicode.name_key(unicode.words(name).join(" ")) }
