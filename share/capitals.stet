// How serial numbers, crates, models and their types are written.
import unicode

// Some keyboards send an accent apart from its letter, so `nfc` joins the two.
pub fn in_capitals(typed: Str) -> Text { unicode.nfc(unicode.upper(as_it_looks(typed))) }

// Models and types are compared and ordered by this, since their capitals don't matter.
pub fn name_key(name: Str) -> Text { unicode.name_key(as_it_looks(name)) }

// Pasting and scanning can bring characters that nobody sees, and a page shows any run of spaces
// as one.
pub fn as_it_looks(typed: Str) -> Text {
  var seen = ""
  for c in typed.chars {
    is_unseen = unicode.is_default_ignorable(c) or c.is_unsafe_to_print()
    if c.is_space() or not is_unseen { seen.push_char(c) }
  }

  unicode.words(seen).join(" ")
}
