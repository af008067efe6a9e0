// How serial numbers and crates are written.
import unicode

// Some keyboards send an accent apart from its letter, so `nfc` joins the two.
pub fn in_capitals(typed: Str) -> Text { unicode.nfc(unicode.upper(unicode.trim(typed))) }
