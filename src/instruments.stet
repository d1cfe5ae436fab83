// When two parts are the same, and what another instrument may be called.
import calls
import unicode
import ../share/parts { Instrument, InstrumentName, Part }
import ./brief
import ./naming { are_spelled_alike, letters_of, name_key }

// Use this and not `==`, which would tell "Vibraphone" from "vibraphone".
pub fn are_same(one: Part, other: Part) -> Bool {
  claim result == brief.is_same_part(one, other)

  one.instrument == other.instrument and name_key(one.name) == name_key(other.name)
}

// The same parts have the same key, and keys sort as a sleeve lists them.
pub fn key(part: Part) -> (Int, Text) { (Int(part.instrument), name_key(part.name)) }

// A form's part as it's saved.
pub fn trimmed(typed: Part) -> Part {
  Part { ..typed, name: InstrumentName.of(unicode.trim(typed.name)) else never }
}

pub fn check(part: Part) {
  if refusal(part) is some(why) { fail calls.invalid(why, field: "part.name") }
}

// Returns why a new claim or credit can't be to this part, or none if it can.
pub fn refusal(part: Part) -> Text? {
  claim if result is none { (part.instrument is :other) != part.name.is_empty() }

  if part.instrument is not :other {
    return if part.name.is_empty() { none } else { "Only another instrument has a name." }
  }

  if part.name.is_empty() or not letters_of(part.name).chars.any(unicode.is_letter) {
    return "Say which instrument it was."
  }

  if Instrument.all.any(it => is_called(it, part.name)) {
    return "That's in the list of instruments, so choose it there."
  }

  none
}

// A claim under such a name would escape its rivals. "Flute or fife" also goes by each half.
fn is_called(instrument: Instrument, name: Str) -> Bool {
  are_spelled_alike(instrument.label, name)
    or instrument.label.split_text(" or ").any(half => are_spelled_alike(half, name))
}
