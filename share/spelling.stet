// How serial numbers, crates, models' names and types of parts are spelled and compared.
import calls
import json { Json }
import unicode

// ## What may be typed and saved
// A form shows the message that follows each `where`.

pub type Serial = Text
  where not it.is_blank() and it.char_count() <= 40, "Enter a serial number of up to 40 characters."

pub type Crate = Text
  where not it.is_blank() and it.char_count() <= 40, "Name the crate, in up to 40 characters."

pub type ModelName = Text
  where not it.is_blank() and it.char_count() <= 60, "Enter a name of up to 60 characters."

pub type PartType = Text
  where not it.is_blank() and it.char_count() <= 60, "Enter a type of up to 60 characters."

// ## Spelling what's typed
// Text that fits as it's typed may not once it's spelled, since ß becomes SS and invisible
// characters are dropped. It's then refused at its field.

pub fn spelled_serial(typed: Str) -> Serial {
  spelled = in_capitals(typed)
  Serial.of(spelled) else fail refusal<Serial>(spelled, "serial")
}

pub fn spelled_crate(typed: Str) -> Crate {
  spelled = in_capitals(typed)
  Crate.of(spelled) else fail refusal<Crate>(spelled, "crate")
}

pub fn spelled_model_name(typed: Str) -> ModelName {
  spelled = as_it_looks(typed)
  ModelName.of(spelled) else fail refusal<ModelName>(spelled, "name")
}

// A type that matches a known one is spelled as that is.
pub fn spelled_type(known: [PartType], typed: PartType, field: Str) -> PartType {
  if usual_spelling(known, typed) is some(usual) { return usual }
  spelled = as_it_looks(typed)
  PartType.of(spelled) else fail refusal<PartType>(spelled, field)
}

// A capital or a stray space mustn't keep a model from sharing a part with another, or from using
// a delivery.
pub fn usual_spelling(known: [PartType], typed: PartType) -> PartType? {
  // Older types may look alike, so a model keeps the one that it already shares.
  if known.has(typed) { return typed }
  known.first_where(it => is_same_name(it, typed))
}

// It has the message of T's `where`. That can't be a constant, and only reading a T gives it.
fn refusal<T: Json + Owned>(unfit: Text, field: Str) -> calls.CallError {
  _ = json.decode<T>(json.encode(unfit)) catch e { return calls.invalid(e.reason, field: field) }
  panic("the text doesn't fit its type")
}

// Some keyboards send an accent apart from its letter, so `nfc` joins the two.
pub fn in_capitals(typed: Str) -> Text { unicode.nfc(unicode.upper(as_it_looks(typed))) }

// Pasting and scanning can bring characters that nobody sees, and a page shows any run of spaces
// as one.
pub fn as_it_looks(typed: Str) -> Text {
  var seen = ""
  for c in typed.chars {
    is_unseen = unicode.is_default_ignorable(c) or c.is_unsafe_to_print()
    if c.is_space() or not is_unseen { seen.push_char(c) }
  }

  unicode.words(seen).join(" ")
}

// ## Comparing

// Serial numbers that differ only in capitals, or in what can't be seen, have the same key.
pub fn serial_key(serial: Str) -> Text { unicode.name_key(in_capitals(serial)) }

// Models and types are compared and ordered by this, since their capitals don't matter.
pub fn name_key(name: Str) -> Text { unicode.name_key(as_it_looks(name)) }

pub fn is_same_name(a: Str, b: Str) -> Bool { name_key(a) == name_key(b) }

// This only looks at the letters, and not at the spaces or anything else that `in_capitals` mends.
pub fn has_no_small_letters(text: Str) -> Bool { unicode.upper(text) == text }
