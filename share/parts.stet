// The parts that can be credited, in the order that a sleeve lists them. They're a fixed list, so
// that two claims to the same part are found however each claimant would have spelled it.

pub table Part   | label: Str {
  drums          | "Drums"
  bass           | "Bass"
  lead_guitar    | "Lead guitar"
  rhythm_guitar  | "Rhythm guitar"
  banjo          | "Banjo"
  piano          | "Piano"
  organ          | "Organ"
  clavinet       | "Clavinet"
  synthesizer    | "Synthesizer"
  melodica       | "Melodica"
  harmonica      | "Harmonica"
  trumpet        | "Trumpet"
  trombone       | "Trombone"
  alto_sax       | "Alto sax"
  tenor_sax      | "Tenor sax"
  baritone_sax   | "Baritone sax"
  clarinet       | "Clarinet"
  flute          | "Flute or fife"
  strings        | "Strings"
  percussion     | "Percussion"
  hand_drums     | "Hand drums"
  rumba_box      | "Rumba box"
  lead_vocals    | "Lead vocals"
  harmony_vocals | "Harmony vocals"
  other          | "Another instrument"
}
