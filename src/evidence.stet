// Gathers what support.stet needs to weigh a claim. That takes every statement on the session, so
// only an archivist can ask. None of it is saved, so a corrected credit or match counts at once.
import server/backend { Staff }
import ./access
import ./records { Claim, name_key, Statement, Verdict }
import ./state { State }
import ./support { Person, Seat, Tally }

// `statements` is by witness. `names` has a name to show for everyone whom the seats mention.
pub data Evidence {
  claimant: Text,
  seats: List<Seat> = [],
  names: Map<Person, Text> = Map(),
  statements: Map<Text, Statement>,
}

pub fn gather(db: State, staff: Staff, claim_id: Str, filed: Claim) -> Evidence {
  statements = access.statements_on(db, staff, claim_id)
  var evidence = Evidence { claimant: filed.claimant_id, statements }
  evidence.add_known_credits(db, filed.session_id)
  evidence.add_accepted_claims(db, staff, filed.session_id)
  evidence
}

pub fn Evidence.tally(self) -> Tally {
  var verdicts = Map<Text, Verdict>()
  for witness, statement in @statements { verdicts[witness] = statement.verdict }
  support.tally(@seats, @claimant, verdicts)
}

fn Evidence.add_known_credits(edit self, db: State, session_id: Str) {
  for (_, credit) in db.credits_on(session_id) {
    var seat = Seat { player: person_named(db, credit.name) }
    @names[seat.player] = credit.name
    for name in credit.on_word_of {
      voucher = voucher_named(db, name, @claimant)
      seat.relied_on.push(voucher)
      if not @names.has(voucher) { @names[voucher] = name }
    }

    @seats.push(seat)
  }
}

// Such a credit rests on everyone who confirmed the claim, whether or not they were counted.
fn Evidence.add_accepted_claims(edit self, db: State, staff: Staff, session_id: Str) {
  for (id, filed) in db.claims_on(session_id) {
    if filed.status is not :accepted { continue }
    var seat = Seat { player: :account(filed.claimant_id) }
    for witness, statement in access.statements_on(db, staff, id) {
      if statement.verdict is :confirm { seat.relied_on.push(:account(witness)) }
    }

    @seats.push(seat)
  }
}

pub fn Evidence.name_of(self, db: State, person: Person) -> Text {
  if @names.get(person) is some(name) { return name }
  match person {
    :account(id) => db.name_of(id)
    :unmatched(key) => key
  }
}

fn person_named(db: State, name: Str) -> Person {
  if db.account_for(name) is some(id) { :account(id) } else { :unmatched(name_key(name)) }
}

// An unmatched name that's the same as the claimant's is taken to be theirs. That can only discount
// a confirmation, so nobody gains by joining under another's name.
fn voucher_named(db: State, name: Str, claimant_id: Str) -> Person {
  person = person_named(db, name)
  if person == :unmatched(name_key(db.name_of(claimant_id))) {
    :account(claimant_id)
  } else {
    person
  }
}
