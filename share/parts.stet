// The parts that can be credited.
import fields
import server/store

// In the order that a sleeve lists them. They're a fixed list, so that two claims to one of these
// are found however each claimant would have spelled it.
pub table Instrument | label: Str {
  drums              | "Drums"
  bass               | "Bass"
  lead_guitar        | "Lead guitar"
  rhythm_guitar      | "Rhythm guitar"
  banjo              | "Banjo"
  piano              | "Piano"
  organ              | "Organ"
  clavinet           | "Clavinet"
  synthesizer        | "Synthesizer"
  melodica           | "Melodica"
  harmonica          | "Harmonica"
  trumpet            | "Trumpet"
  trombone           | "Trombone"
  alto_sax           | "Alto sax"
  tenor_sax          | "Tenor sax"
  baritone_sax       | "Baritone sax"
  clarinet           | "Clarinet"
  flute              | "Flute or fife"
  strings            | "Strings"
  percussion         | "Percussion"
  hand_drums         | "Hand drums"
  rumba_box          | "Rumba box"
  lead_vocals        | "Lead vocals"
  harmony_vocals     | "Harmony vocals"
  other              | "Another instrument"
}

pub type InstrumentName = Text where it.char_count() <= 40, "Keep this to 40 characters."

// `name` says which instrument `:other` is. It's empty for the rest, and in what an earlier release
// saved.
pub data Part { instrument: Instrument, name: InstrumentName = "" }

pub Part is fields.Fields

pub Part is store.Row {
  version = 2
  fn upgrade(take instrument: Instrument) -> Part { Part { instrument } }
}

pub fn Part.new(instrument: Instrument) -> Part { Part { instrument } }

pub fn Part.label(self) -> Text {
  if @name.is_empty() { @instrument.label } else { @name }
}

// A name keeps its capitals, since it may be a maker's.
pub fn Part.in_sentence(self) -> Text {
  if @name.is_empty() { @instrument.label.lower_ascii() } else { @name }
}
