// Gathers what support.stet needs to weigh a claim. That takes every statement on the session, so
// main.stet lists the only ways to it. None of it is saved, so a corrected credit or match counts
// at once.
import server/private_rows
import ./brief
import ./naming { goes_by, name_key, resembles }
import ./records { Claim, Credit, Name, Statement }
import ./state { State }
import ./support { has_seat, has_two, includes, owes_seat, Person, Reliance, Seat, Tally }

// `statements` is by witness. `names` has what the archivist calls those whom the seats mention.
pub data Evidence {
  claimant: Text,
  seats: List<Seat>,
  names: Map<Person, Text>,
  statements: Map<Text, Statement>,
  tally: Tally,
}

// Whether this is what the saved rows say about that claim.
pub spec fn Evidence.is_about(self, db: State, claim_id: Str, filed: Claim) -> Bool {
  @claimant == filed.claimant_id
    and (every id: Text { @statements.get(id) == brief.statement(db, claim_id, id) })
    and (every id: Text {
      support.is_independent(@seats, @claimant, id) == brief.is_independent(db, filed, id)
    })
}

pub spec fn is_true_tally(db: State, claim_id: Str, filed: Claim, counted: Tally) -> Bool {
  counted.is_ready == brief.is_ready(db, claim_id, filed)
    and (every song: Text {
      counted.supported.has(song) == brief.is_supported(db, claim_id, filed, song)
    })
}

pub fn gather(db: State, claim_id: Str, filed: Claim) -> Evidence {
  claim result.is_about(db, claim_id, filed)
  claim is_true_tally(db, claim_id, filed, result.tally)

  seats = known_seats(db, filed) + accepted_seats(db, filed)
  statements = statements_on(db, claim_id)
  prove every id: Text {
    support.is_independent(seats, filed.claimant_id, id) == brief.is_independent(db, filed, id)
  }

  proof seats_count_as_rows_do(db, claim_id, filed, seats, statements)
  Evidence {
    claimant: filed.claimant_id,
    tally: support.tally(seats, filed.claimant_id, filed.songs, statements),
    names: names_in(seats),
    seats,
    statements,
  }
}

proof fn seats_count_as_rows_do(
  db: State,
  claim_id: Str,
  filed: Claim,
  seats: [Seat],
  statements: Map<Text, Statement>,
) {
  require every id: Text { statements.get(id) == brief.statement(db, claim_id, id) }
  require every id: Text {
    support.is_independent(seats, filed.claimant_id, id) == brief.is_independent(db, filed, id)
  }

  claim has_two(seats, filed.claimant_id, statements, none)
    == brief.is_confirmed_twice(db, claim_id, filed)
  claim every song in filed.songs {
    has_two(seats, filed.claimant_id, statements, song)
      == brief.is_supported(db, claim_id, filed, song)
  }
}

// Every statement about a claim, by witness.
fn statements_on(db: State, claim_id: Str) -> Map<Text, Statement> {
  claim every witness_id: Text {
    result.get(witness_id) == brief.statement(db, claim_id, witness_id)
  }

  var found = Map<Text, Statement>()
  rows = db.statements.all().under(claim_id).to_list()
  prove every (key, stored) in rows {
    key.0 == claim_id and identical(db.statements.row(key), some(stored))
  }

  prove every id: Text {
    if db.statements.row((claim_id, id)) is not none {
      any row in rows { row.0.1 == id }
    }
  }

  for ((_, witness_id), stored) in rows {
    invariant every id, said in found { brief.statement(db, claim_id, id) == some(said) }

    found[witness_id] = stored.read(private_rows.read_as(stored.owner)) else never
  }

  found
}

fn known_seats(db: State, filed: Claim) -> List<Seat> {
  claim every id: Text {
    has_seat(result, id) == brief.has_known_credit(db, filed.session_id, id)
  }

  claim every id: Text {
    owes_seat(result, id, filed.claimant_id)
      == brief.owes_known_credit(db, filed.session_id, id, filed.claimant_id)
  }

  db.credits_on(filed.session_id).map(((_, credit)) => known_seat(db, credit, filed.claimant_id))
}

fn known_seat(db: State, credit: Credit, claimant_id: Str) -> Seat {
  claim every id: Text {
    (result.player == :account(id)) == brief.is_matched(db, credit.name, id)
  }

  claim includes(result.relied_on, claimant_id)
    == (any name in credit.vouchers() { brief.is_claimants_name(db, name, claimant_id) })

  Seat {
    player: person_named(db, credit.name),
    credited_as: credit.name,
    relied_on: named_vouchers(db, credit.vouchers(), claimant_id),
  }
}

fn accepted_seats(db: State, filed: Claim) -> List<Seat> {
  claim every id: Text {
    has_seat(result, id) == brief.has_accepted_claim(db, filed.session_id, id)
  }

  claim every id: Text {
    owes_seat(result, id, filed.claimant_id)
      == brief.owes_accepted_claim(db, filed.session_id, id, filed.claimant_id)
  }

  db.accepted_claims_on(filed.session_id)
    .map(((id, other)) => accepted_seat(db, id, other, filed.claimant_id))
}

// Such a credit rests on those whom the archivist named, and on everyone who confirmed the claim,
// whether or not they were counted.
fn accepted_seat(db: State, claim_id: Str, accepted: Claim, claimant_id: Str) -> Seat {
  claim result.player == :account(accepted.claimant_id)
  claim includes(result.relied_on, claimant_id)
    == (brief.has_confirmed(db, claim_id, claimant_id)
      or (any name in accepted.vouchers() { brief.is_claimants_name(db, name, claimant_id) }))

  Seat {
    player: :account(accepted.claimant_id),
    relied_on: named_vouchers(db, accepted.vouchers(), claimant_id) + confirmers(db, claim_id),
  }
}

fn confirmers(db: State, claim_id: Str) -> List<Reliance> {
  claim every id: Text {
    includes(result, id) == brief.has_confirmed(db, claim_id, id)
  }

  var found = List<Reliance>()
  for witness, statement in statements_on(db, claim_id) {
    if statement.verdict is :confirm { found.push(Reliance { voucher: :account(witness) }) }
  }

  found
}

fn named_vouchers(db: State, names: [Name], claimant_id: Str) -> List<Reliance> {
  claim includes(result, claimant_id)
    == (any name in names { brief.is_claimants_name(db, name, claimant_id) })

  names.map(name => Reliance { voucher: voucher_named(db, name, claimant_id), named_as: copy name })
}

fn person_named(db: State, name: Str) -> Person {
  if db.account_for(name) is some(id) { :account(id) } else { :unmatched(name_key(name)) }
}

// An unmatched name that the claimant goes by, or that's like one of theirs, is taken to be theirs.
// That can only discount a confirmation, so nobody gains by joining under another's name.
fn voucher_named(db: State, name: Str, claimant_id: Str) -> Person {
  claim (result == :account(claimant_id)) == brief.is_claimants_name(db, name, claimant_id)

  person = person_named(db, name)
  if person is :account(_) { return person }
  if goes_by(db, claimant_id, name) or resembles(db, claimant_id, name) {
    return :account(claimant_id)
  }

  person
}

// ## The names that a review shows

// Each goes by the name on their last known credit here, or else by the first that was given.
fn names_in(seats: [Seat]) -> Map<Person, Text> {
  var names = Map<Person, Text>()
  for seat in seats {
    if seat.credited_as is some(name) { names[seat.player] = name }
    for reliance in seat.relied_on {
      name = reliance.named_as else continue
      if not names.has(reliance.voucher) { names[reliance.voucher] = name }
    }
  }

  names
}

pub fn Evidence.name_of(self, db: State, person: Person) -> Text {
  if @names.get(person) is some(name) { return name }
  match person {
    :account(id) => db.name_of(id)
    :unmatched(key) => key
  }
}

// The unmatched names behind this witness's credits that are only like the claimant's, and are
// taken to be theirs.
pub fn Evidence.near_names(self, db: State, witness_id: Str) -> List<Name> {
  var found = Map<Text, Name>()
  for seat in @seats {
    if seat.player != :account(witness_id) { continue }
    for reliance in seat.relied_on {
      name = reliance.named_as else continue
      is_taken = reliance.voucher == :account(@claimant) and db.account_for(name) is none
      if is_taken and not goes_by(db, @claimant, name) { found[name_key(name)] = name }
    }
  }

  found.values()
}
