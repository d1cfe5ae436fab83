import ../share/parts { InstrumentName }

fn called(name: Str) -> Part {
  Part { instrument: :other, name: InstrumentName.of(name) else never }
}

expect are_same(called("Steel pan"), called(each("STEEL  PAN", " steel, pan.")))
expect not are_same(called("Vibraphone"), each(called("vibes"), called(""), Part(:bass)))

expect refusal(called(each("Cello", "Bass clarinet", "TR-808", "二胡"))) is none

expect refusal(called(each("", " ", "...", "808", "ʼ", "\u{200b}")))
  == "Say which instrument it was."

expect refusal(called(each("Flute", "fife", "Lead-guitar", "bass\u{200b}"))) is not none

test "nothing in the list can be claimed again by name" {
  instrument = each(Instrument.all)
  expect refusal(called(" {instrument.label.upper_ascii()}."))
    == "That's in the list of instruments, so choose it there."
  expect (refusal(Part(instrument)) is none) == (instrument is not :other)
}
