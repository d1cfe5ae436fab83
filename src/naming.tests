type Letter = a | e | j | n

// Each case is a way to type a letter, or something that may be typed after it.
table Typing | is_capital: Bool | suffix: Str {
  plain      | false            | ""
  capital    | true             | ""
  space      | false            | " "
  full_stop  | true             | "."
  comma      | false            | ", "
  hyphen     | false            | "-"
  apostrophe | false            | "'"
  curled     | false            | "’"
  modifier   | false            | "ʼ"
  quote      | false            | "”"
  invisible  | false            | "\u{200b}"
}

fn typed(keys: [(Letter, Typing)]) -> Text {
  var name = ""
  for (letter, typing) in keys {
    name.add(if typing.is_capital { letter.name.upper_ascii() } else { Text(letter.name) })
    name.add(typing.suffix)
  }

  name
}

test "a name is known by its letters, whatever is typed between them" (
  keys: List<(Letter, Typing)>,
  others: List<(Letter, Typing)>,
) {
  (letters, other_letters) = (keys.map(it => it.0), others.map(it => it.0))
  expect are_spelled_alike(typed(keys), letters.map(it => Text(it.name)).join(""))
  expect are_spelled_alike(typed(keys), typed(others)) == (letters == other_letters)
}

expect are_spelled_alike("André Ó Néill", "Andre O'Neill")
expect not are_spelled_alike("Lloyd O'Neil", "Lloyd O'Neil Jr.")
expect not are_spelled_alike("U-Roy 1", "U-Roy 2")
expect not are_spelled_alike("陈明", "陈亮")

// No word here is another's, or two others' put together, so it's known which two names share.
table Word | plain: Str | fancy: Str {
  delroy   | "delroy"   | "DELROY"
  grant    | "grant"    | "Gránt"
  bassie   | "bassie"   | "“Bassie”"
  oneil    | "oneil"    | "O’Neil"
  obrien   | "obrien"   | "O'Brien"
  uroy     | "uroy"     | "U-Roy"
  junior   | "jr"       | "(Jr.)"
}

table Gap | text: Str {
  space   | " "
  comma   | ", "
  tight   | ","
  dash    | " - "
  slash   | "/"
}

type Written = List<(Word, Bool, Gap)> where it.size <= 5

fn written(words: Written) -> Text {
  words
    .map(((word, is_fancy, gap)) => "{if is_fancy { word.fancy } else { word.plain }}{gap.text}")
    .join("")
}

test "two names share two words whatever their order, capitals, accents and punctuation" (
  one: Written,
  other: Written,
) {
  shared = Word.all.count(word => one.any(it => it.0 == word) and other.any(it => it.0 == word))
  expect share_two_words(written(one), written(other)) == (shared >= 2)

  // All that's saved of a matched name is its key.
  expect share_two_words(written(one), name_key(written(other))) == (shared >= 2)
}

expect share_two_words("J.J. “Tick” Brown", "JJ Brown")
expect share_two_words("Delroy A.Grant", "Delroy Grant")
expect not share_two_words("Patrick O'Neil", each("Lloyd O'Neil", "lloyd o neil"))
expect not share_two_words("Delroy Grantham", "Delroy Grant")
expect not share_two_words("- … -", "- … -")

expect looks_like(Spelling("Lloyd “Tick” Brown"), Spelling("lloyd brown"))
expect looks_like(Spelling("Sticks"), Spelling("STICKS"))
expect not looks_like(Spelling("Lloyd Brown"), Spelling("Lloyd Reid"))

test "a hint under Names and a discount are different rules of two words in common" {
  (name, is_hinted, is_discounted) = each(
    ("Delroy “Bassie” Grant", true, true),
    ("Grant, Delroy", false, true),
    ("Grant Grant", true, false),
    ("D. Grant", false, false),
  )

  expect looks_like(Spelling(name), Spelling("Delroy Grant")) == is_hinted
  expect share_two_words(name, "Delroy Grant") == is_discounted
}
