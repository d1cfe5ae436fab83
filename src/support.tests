import ./records { Verdict }

fn accounts(ids: [Str]) -> List<Person> { ids.map(id => Person.account(id)) }

fn seat_of(player: Str, vouchers: [Str] = []) -> Seat {
  Seat {
    player: :account(player),
    relied_on: vouchers.map(id => Reliance { voucher: :account(id) }),
  }
}

// Delroy is the claimant. Cedric's only credit rests on his word, and so does Pat's second.
const seats: List<Seat> = [
  seat_of("delroy"),
  seat_of("winston"),
  seat_of("gladys", ["winston"]),
  seat_of("cedric", ["winston", "delroy"]),
  seat_of("pat"),
  seat_of("pat", ["delroy"]),
]

expect standing(seats, "delroy", each("winston", "gladys")) is :independent
expect standing(seats, "delroy", each("cedric", "pat")) is :relied_on_claimant
expect standing(seats, "delroy", "delroy") is :is_claimant
expect standing(seats, "delroy", "stranger") is :not_credited
expect standing([], "delroy", "winston") is :not_credited
expect standing([Seat { player: :unmatched("winston") }], "delroy", "winston") is :not_credited

// Reliance only runs one way, so those whom Delroy spoke for can still have him as a witness.
expect standing(seats, "cedric", "delroy") is :independent

fn statement(verdict: Verdict, songs: SongIds = []) -> Statement {
  Statement { verdict, words: "", at: Moment.epoch(), songs }
}

// Of a claim whose songs aren't known.
fn tally_of(answers: [(Str, Verdict)]) -> Tally {
  statements = Map.of(answers, ((witness, verdict)) => (Text(witness), statement(verdict)))
  tally(seats, "delroy", [], statements)
}

test "only independent confirmations count toward the two" {
  expect tally_of([]) == Tally { confirmations: 0, discounted: 0, disputes: 0, is_ready: false }
  expect tally_of([
    ("winston", :confirm), ("gladys", :pass), ("cedric", :confirm), ("pat", :confirm),
  ]) == Tally { confirmations: 1, discounted: 2, disputes: 0, is_ready: false }
}

test "a dispute is counted, and doesn't stop a claim from being ready" {
  expect tally_of([("winston", :confirm), ("gladys", :confirm), ("pat", :dispute)])
    == Tally { confirmations: 2, discounted: 0, disputes: 1, is_ready: true }
}

test "a claim that names songs is only ready if two independent witnesses tick the same one" {
  (hers, supported): (SongIds, SongIds) = each((["two"], []), (["two", "one"], ["one"]))
  var statements = Map<Text, Statement>()
  statements["winston"] = statement(:confirm, songs: ["one"])
  statements["gladys"] = statement(:confirm, songs: hers)
  statements["cedric"] = statement(:confirm, songs: ["one", "two"])
  expect tally(seats, "delroy", ["one", "two"], statements)
    == Tally { confirmations: 2, discounted: 1, disputes: 0, is_ready: supported != [], supported }
}

// Each player's credit rests on the word of those after the colon, as in "a:bc".
fn seats_from(lines: [Str]) -> List<Seat> {
  lines.map(line => Seat {
    player: :account(line[..1]),
    relied_on: line[2..].chars.list().map(c => Reliance { voucher: :account("{c}") }),
  })
}

test "a chain back to the claimant is found, the short way, even through a ring" {
  expect go_betweens(seats_from(["w:a", "a:b", "b:c"]), "c", "w") == accounts(["a", "b"])
  expect go_betweens(seats_from(["w:ad", "a:b", "b:c", "d:c"]), "c", "w") == accounts(["d"])
  expect go_betweens(seats_from(["w:a", "a:wb", "b:ac"]), "c", "w") == accounts(["a", "b"])
}

test "there's no chain if the credit is on paper, rests on the claimant, or leads elsewhere" {
  expect go_betweens(seats_from(["w:", "a:c"]), "c", "w").is_empty()
  expect go_betweens(seats_from(["w:ac", "a:c"]), "c", "w").is_empty()
  expect go_betweens(seats_from(["w:a", "a:w", "c:w"]), "c", "w").is_empty()
}
