type Letter = a | e | j | n

// Each case is a way to type a letter, or something that may be typed after it.
table Typing | is_capital: Bool | suffix: Str {
  plain      | false            | ""
  capital    | true             | ""
  space      | false            | " "
  full_stop  | true             | "."
  comma      | false            | ", "
  hyphen     | false            | "-"
  apostrophe | false            | "'"
  curled     | false            | "’"
  modifier   | false            | "ʼ"
  quote      | false            | "”"
  invisible  | false            | "\u{200b}"
}

fn typed(keys: [(Letter, Typing)]) -> Text {
  var name = ""
  for (letter, typing) in keys {
    name.add(if typing.is_capital { letter.name.upper_ascii() } else { Text(letter.name) })
    name.add(typing.suffix)
  }

  name
}

test "a name is known by its letters, whatever is typed between them" (
  keys: List<(Letter, Typing)>,
  others: List<(Letter, Typing)>,
) {
  (letters, other_letters) = (keys.map(it => it.0), others.map(it => it.0))
  expect are_spelled_alike(typed(keys), letters.map(it => Text(it.name)).join(""))
  expect are_spelled_alike(typed(keys), typed(others)) == (letters == other_letters)
}

expect are_spelled_alike("André Ó Néill", "Andre O'Neill")
expect not are_spelled_alike("Lloyd O'Neil", "Lloyd O'Neil Jr.")
expect not are_spelled_alike("U-Roy 1", "U-Roy 2")
expect not are_spelled_alike("陈明", "陈亮")
