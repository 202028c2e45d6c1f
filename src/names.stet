// When two covers, two branches or two events count as having one name, and when that's refused.
import unicode

// Capitals don't count, and nor does the kind or number of spaces between words, since a page shows
// those alike.
pub fn is_same_name(a: Str, b: Str) -> Bool { key_of(a) == key_of(b) }

fn key_of(name: Str) -> Text { unicode.name_key(unicode.words(name).join(" ")) }

// An unchanged name may be kept even if it's taken, so that two that an earlier build saved with
// one name can still be edited. `saved_name` is none for something new.
pub fn must_be_free(name: Str, saved_name: Text?) -> Bool { saved_name != name }
