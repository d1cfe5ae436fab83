// How songs are shown.

// A song as its session lists it today. Only `id` lasts, so that's all that is saved or sent back.
pub data Track { key id: Text, number: Int, title: Text }

// Titles may repeat, so none is shown without its number.
pub fn Track.label(self) -> Text { "{@number} “{@title}”" }
