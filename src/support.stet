// Which confirmations are independent, and when a claim is ready for a decision. These are pure
// functions, and evidence.stet finds the facts for them.
import fields
import ./records { Name, SongIds, Statement }

// An account's id, or the `name_key` of a name that has no account.
pub type Person = account(Text) | unmatched(Text)

// One credit on the session: whose it is, and those whose word it rests on. A player who has
// several credits has a seat for each. `credited_as` is none if it comes from an accepted claim.
pub data Seat { player: Person, credited_as: Name? = none, relied_on: List<Reliance> = [] }

// Someone whose word a credit rests on. `named_as` is the name that the archivist gave, as she
// spelled it, and is none for a witness who confirmed the credit's claim.
pub data Reliance { voucher: Person, named_as: Name? = none }

// Where a witness stands toward one claimant.
pub type Standing = independent | is_claimant | not_credited | relied_on_claimant

pub fn standing(seats: [Seat], claimant: Str, witness: Str) -> Standing {
  claim (result is :independent) == is_independent(seats, claimant, witness)

  if witness == claimant { return :is_claimant }
  (player, voucher) = (Person.account(witness), Person.account(claimant))
  if not seats.any(seat => seat.player == player) { return :not_credited }
  if seats.any(seat => seat.player == player and seat.relied_on.any(it => it.voucher == voucher)) {
    return :relied_on_claimant
  }

  :independent
}

// Everyone whose word any of this player's credits rests on.
pub fn relied_on(seats: [Seat], player: Person) -> List<Person> {
  var found = List<Person>()
  for seat in seats {
    if seat.player != player { continue }
    for reliance in seat.relied_on {
      if not found.has(reliance.voucher) { found.push(reliance.voucher) }
    }
  }

  found
}

// The shortest chain of players through whom a witness's credit leads back to the claimant's word,
// from the witness's end. It's empty if there's none, or if the credit rests on that word directly.
pub fn go_betweens(seats: [Seat], claimant: Str, witness: Str) -> List<Person> {
  var reached = Set.of([Person.account(witness)]), waiting = Deque<List<Person>>()
  waiting.push_back([])
  while waiting.pop_front() is some(chain) {
    vouchers = relied_on(seats, chain.last() else Person.account(witness))
    if vouchers.has(:account(claimant)) { return chain }
    for voucher in vouchers {
      if reached.has(voucher) { continue }
      reached.add(voucher)
      waiting.push_back(chain + [copy voucher])
    }
  }

  []
}

// `confirmations` counts only the independent ones, and the others are `discounted`. Those count
// witnesses, whichever songs they ticked.
pub data Tally {
  confirmations: Int,
  discounted: Int,
  disputes: Int,
  is_ready: Bool,
  supported: SongIds = [],
}

pub Tally is fields.Fields

// `songs` are those that were claimed, and `statements` is by witness.
pub fn tally(
  seats: [Seat],
  claimant: Str,
  songs: [Text],
  statements: Map<Text, Statement>,
) -> Tally {
  claim every song: Text {
    result.supported.has(song) == (songs.has(song) and has_two(seats, claimant, statements, song))
  }

  claim result.is_ready
    == (if songs.is_empty() {
      has_two(seats, claimant, statements, none)
    } else {
      not result.supported.is_empty()
    })

  confirmations = count_independent(seats, claimant, statements, none)
  supported = songs.filter(song => count_independent(seats, claimant, statements, song) >= 2)
  Tally {
    confirmations,
    discounted: statements.count((_, said) => said.verdict is :confirm) - confirmations,
    disputes: statements.count((_, said) => said.verdict is :dispute),
    is_ready: if songs.is_empty() { confirmations >= 2 } else { not supported.is_empty() },
    supported,
  }
}

// How many witnesses confirm this song independently, or with no `song`, the claim itself.
fn count_independent(
  seats: [Seat],
  claimant: Str,
  statements: Map<Text, Statement>,
  song: Text?,
) -> Int {
  claim (result >= 2) == has_two(seats, claimant, statements, song)

  statements.count((witness, said) => {
    said.verdict is :confirm
      and covers(said, song)
      and standing(seats, claimant, witness) is :independent
  })
}

fn covers(statement: Statement, song: Text?) -> Bool {
  if song is some(id) { statement.songs.has(id) } else { true }
}

// ## For the proofs

pub spec fn has_two(
  seats: [Seat],
  claimant: Str,
  statements: Map<Text, Statement>,
  song: Text?,
) -> Bool {
  opaque
  any one, first in statements {
    any other, second in statements {
      one != other
        and first.verdict is :confirm
        and second.verdict is :confirm
        and covers(first, song)
        and covers(second, song)
        and is_independent(seats, claimant, one)
        and is_independent(seats, claimant, other)
    }
  }
}

// The brief's rule, written apart from the code that it checks.
pub spec fn is_independent(seats: [Seat], claimant: Str, witness: Str) -> Bool {
  witness != claimant and has_seat(seats, witness) and not owes_seat(seats, witness, claimant)
}

pub spec fn has_seat(seats: [Seat], witness: Str) -> Bool {
  any seat in seats { seat.player == :account(witness) }
}

pub spec fn owes_seat(seats: [Seat], witness: Str, claimant: Str) -> Bool {
  any seat in seats {
    seat.player == :account(witness) and includes(seat.relied_on, claimant)
  }
}

pub spec fn includes(relied_on: [Reliance], account_id: Str) -> Bool {
  any reliance in relied_on { reliance.voucher == :account(account_id) }
}

// The harm to rule out is a claimant who makes their own evidence. Take one who has a friend in the
// room, and has spoken for everyone else there. Whoever answers, and however many credits any of
// them has, the claim isn't ready.
//
// The lemma of this name in brief.stet doesn't cover this one. That is about the saved rows, and
// needs the claimant's name to be matched. This also holds where an unmatched name was taken to be
// theirs.
pub proof fn one_friend_is_never_enough(
  seats: [Seat],
  claimant: Str,
  friend: Str,
  songs: [Text],
  statements: Map<Text, Statement>,
) {
  require every seat in seats {
    seat.player == :account(claimant)
      or seat.player == :account(friend)
      or includes(seat.relied_on, claimant)
  }

  claim not tally(seats, claimant, songs, statements).is_ready
}
