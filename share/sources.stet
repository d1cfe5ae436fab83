// Where the archivist found a credit that was already known.

pub table Source | label: Str {
  session_book   | "Session book"
  tape_box       | "Tape box"
  sleeve         | "Record label or sleeve"
  pay_record     | "Pay record"
  word           | "Someone's word"
}
