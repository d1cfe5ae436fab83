// Finds who was in the room. A credit is one that the archivist entered, or a claim that was
// accepted. The second kind isn't copied anywhere, so it can't outlive its decision.
import ../share/parts { Part }
import ../share/tracks { Track }
import ./brief
import ./instruments
import ./naming { name_key }
import ./overlap { overlaps_claim }
import ./records { Claim, Credit, SongIds }
import ./state { State }

// `id` is the credit's, or the claim's if there's no `known` credit. `account_id` is none if the
// name hasn't been matched.
pub data Credited {
  id: Text,
  name: Text,
  part: Part,
  songs: SongIds,
  account_id: Text?,
  known: Credit? = none,
}

pub fn credited(db: State, session_id: Str) -> List<Credited> {
  claim every player in result {
    if player.account_id is some(id) { brief.is_credited(db, session_id, id) }
  }

  claim every id: Text {
    if brief.is_credited(db, session_id, id) {
      any player in result { player.account_id == some(id) }
    }
  }

  claim every player in result {
    if player.known is none { brief.is_granted(db, player.id, player.part, player.songs) }
  }

  claim every id: Text {
    if db.claims.row(id) is some(filed)
        and brief.gives_credit(filed, session_id, filed.claimant_id) {
      is_covered(result, filed)
    }
  }

  var found = db.credits_on(session_id).map((((_, id), credit)) => Credited {
    id,
    name: credit.name,
    part: credit.part,
    songs: credit.songs,
    account_id: db.account_for(credit.name),
    known: copy credit,
  })

  prove every player in found {
    if player.account_id is some(id) { brief.has_known_credit(db, session_id, id) }
  }

  claims = db.accepted_claims_on(session_id)
  for at, (id, filed) in claims {
    invariant every it: Text {
      if brief.has_known_credit(db, session_id, it) {
        any player in found { player.account_id == some(it) }
      }
    }

    invariant every (_, done) in claims[..at] { is_covered(found, done) }

    Claim { claimant_id, part, .. } = filed
    songs = unlisted_songs(found, filed) else continue
    found.push(Credited { id, name: db.name_of(claimant_id), part, songs, account_id: claimant_id })
  }

  found
}

// Whether its claimant is listed with its part, under each song that was granted.
spec fn is_covered(listed: [Credited], accepted: Claim) -> Bool {
  (any player in listed { is_theirs(player, accepted) })
    and (every song in accepted.granted() { is_under(listed, accepted, song) })
}

spec fn is_under(listed: [Credited], accepted: Claim, song: Str) -> Bool {
  any player in listed { is_theirs(player, accepted) and player.songs.has(song) }
}

spec fn is_theirs(player: Credited, accepted: Claim) -> Bool {
  player.account_id == some(accepted.claimant_id) and brief.is_same_part(player.part, accepted.part)
}

// Its claimant may have been given a known credit, or matched to one, since they claimed its part.
// Returns the granted songs that those don't cover, or none if the claim adds nothing.
fn unlisted_songs(listed: [Credited], accepted: Claim) -> SongIds? {
  claim match result {
    some(songs) => brief.is_choice_of(songs, accepted.granted())
      and (every song in accepted.granted() { songs.has(song) or is_under(listed, accepted, song) })
    none => is_covered(listed, accepted)
  }

  theirs = listed.filter(
    it => it.account_id == accepted.claimant_id and instruments.are_same(it.part, accepted.part)
  )
  granted = accepted.granted()
  if granted.is_empty() {
    return if theirs.any(it => it.songs.is_empty()) { none } else { granted }
  }

  songs = granted.filter(song => not theirs.any(it => it.songs.has(song)))
  if songs.is_empty() { none } else { songs }
}

pub fn is_credited(db: State, session_id: Str, account_id: Str) -> Bool {
  claim result == brief.is_credited(db, session_id, account_id)

  credited(db, session_id).any(it => it.account_id == account_id)
}

pub data Played { part: Part, songs: List<Track> }

// In a sleeve's order. A credit that they have under two names is given once.
pub fn parts_of(db: State, session_id: Str, account_id: Str) -> List<Played> {
  theirs = credited(db, session_id).filter(it => it.account_id == account_id)
  Map
    .of(theirs, it => ((instruments.key(it.part), it.songs.sorted()), copy it))
    .values()
    .sorted_by(it => instruments.key(it.part))
    .map(it => Played { part: it.part, songs: db.tracks(session_id, it.songs) })
}

pub fn credited_with(db: State, session_id: Str, part: Part) -> List<Credited> {
  credited(db, session_id).filter(it => instruments.are_same(it.part, part))
}

pub data Holder { name: Text, songs: List<Track> }

// Those whose credits overlap this claim.
pub fn holders(db: State, filed: Claim) -> List<Holder> {
  credited(db, filed.session_id)
    .filter(it => overlaps_claim(it.part, it.songs, filed))
    .map(it => Holder { name: it.name, songs: db.tracks(filed.session_id, it.songs) })
}

// The players who are asked about a claim, by account id, with the name that each is credited
// under.
pub fn witnesses(db: State, session_id: Str, claimant_id: Str) -> Map<Text, Text> {
  claim every id: Text {
    result.has(id) == (id != claimant_id and brief.is_credited(db, session_id, id))
  }

  var found = Map<Text, Text>()
  players = credited(db, session_id)
  for at, player in players {
    invariant every it: Text {
      found.has(it)
        == (it != claimant_id and (any done in players[..at] { done.account_id == some(it) }))
    }

    id = player.account_id else continue
    if id != claimant_id and not found.has(id) { found[id] = player.name }
  }

  found
}

// The ids of the sessions that this account is credited on.
pub fn sessions_of(db: State, account_id: Str) -> Set<Text> {
  claim every id: Text { result.has(id) == brief.is_credited(db, id, account_id) }

  var found = sessions_with_known_credit(db, account_id)
  spec known = found
  claims = db.claims_by(account_id)
  for at, (_, filed) in claims {
    invariant every id in found {
      known.has(id) or brief.has_accepted_claim(db, id, account_id)
    }

    invariant every id in known { found.has(id) }

    invariant every (_, done) in claims[..at] {
      if done.status is :accepted { found.has(done.session_id) }
    }

    if filed.status is :accepted { found.add(filed.session_id) }
  }

  found
}

fn sessions_with_known_credit(db: State, account_id: Str) -> Set<Text> {
  claim every id: Text { result.has(id) == brief.has_known_credit(db, id, account_id) }

  var found = Set<Text>()
  names = db.matches.all_with_key(it => it.account, account_id).keys()
  prove every name: Text {
    names.has(name) == (db.matches.row(name) is some(it) and it == account_id)
  }

  for at, name in names {
    invariant every id in found { brief.has_known_credit(db, id, account_id) }
    invariant every key: (Text, Text) {
      if db.credits.row(key) is some(credit) and names[..at].has(name_key(credit.name)) {
        found.has(key.0)
      }
    }

    keys = db.credits.all_with_key(it => it.name, name).keys()
    prove every key: (Text, Text) {
      keys.has(key) == (db.credits.row(key) is some(credit) and name_key(credit.name) == name)
    }

    spec earlier = found
    for i, (session_id, _) in keys {
      invariant every id in found { brief.has_known_credit(db, id, account_id) }
      invariant every id in earlier { found.has(id) }
      invariant every key in keys[..i] { found.has(key.0) }

      found.add(session_id)
    }
  }

  found
}
