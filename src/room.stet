// Finds who was in the room. A credit is one that the archivist entered, or a claim that was
// accepted. The second kind isn't copied anywhere, so it can't outlive its decision.
import ../share/parts { Part }
import ./state { State }

// `account_id` is none if the name hasn't been matched.
pub data Credited { name: Text, part: Part, account_id: Text? }

pub fn credited(db: State, session_id: Str) -> List<Credited> {
  known = db.credits_on(session_id).map(credit => Credited {
    name: credit.name,
    part: credit.part,
    account_id: db.account_for(credit.name),
  })

  accepted = db.claims_on(session_id).filter(it => it.status is :accepted).map(filed => Credited {
    name: db.name_of(filed.claimant_id),
    part: filed.part,
    account_id: filed.claimant_id,
  })

  known + accepted
}

pub fn is_credited(db: State, session_id: Str, account_id: Str) -> Bool {
  credited(db, session_id).any(it => it.account_id == account_id)
}

pub fn parts_of(db: State, session_id: Str, account_id: Str) -> List<Part> {
  theirs = credited(db, session_id).filter(it => it.account_id == account_id)
  Part.all.filter(part => theirs.any(it => it.part == part))
}

// The names of those who are credited with this part.
pub fn holders(db: State, session_id: Str, part: Part) -> List<Text> {
  credited(db, session_id).filter(it => it.part == part).map(it => copy it.name)
}

// The players who are asked about a claim, by account id, with the name that each is credited
// under.
pub fn witnesses(db: State, session_id: Str, claimant_id: Str) -> Map<Text, Text> {
  var found = Map<Text, Text>()
  for player in credited(db, session_id) {
    id = player.account_id else continue
    if id != claimant_id and not found.has(id) { found[id] = player.name }
  }

  found
}

// The ids of the sessions that this account is credited on.
pub fn sessions_of(db: State, account_id: Str) -> Set<Text> {
  var found = Set<Text>()
  for name in db.matches.all_with_key(it => it.account, account_id).keys() {
    for (session_id, _) in db.credits.all_with_key(it => it.name, name).keys() {
      found.add(session_id)
    }
  }

  for filed in db.claims.all_with_key(it => it.claimant, account_id).values() {
    if filed.status is :accepted { found.add(filed.session_id) }
  }

  found
}
