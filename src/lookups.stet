// The ways to find rows. These only fetch, and no rule of the desk belongs here. The file is a part
// of state.stet, so that they can be State's methods.
part of state

import calls
import ../share/parts { Part }
import ../share/tracks { Track }
import ./brief
import ./records { Song, SongIds }

// ## Names

pub fn State.name_of(self, account_id: Str) -> Text { @names.get(account_id) else "" }

// Each name that their account has had, and the key of each that's matched to it.
pub fn State.names_of(self, account_id: Str) -> List<Text> {
  claim every name: Text {
    result.has(name)
      == (name == @name_of(account_id)
        or (@former_names.row(account_id) is some(formers) and (any it in formers { it == name }))
        or (@matches.row(name) is some(matched) and matched == account_id))
  }

  var found = @matches.all_with_key(it => it.account, account_id).keys()
  found.push(@name_of(account_id))
  found + (@former_names.get(account_id) else []).map(name => Text(name))
}

pub fn State.account_for(self, name: Str) -> Text? { @matches.get(name_key(name)) }

// ## Sessions, their songs and their known credits

pub fn State.session(self, id: Str) -> Session {
  @sessions.get(id) else fail calls.not_found("That session isn't in the archive.")
}

pub fn State.songs_of(self, session_id: Str) -> List<Song> {
  @sessions.get(session_id)?.songs else []
}

pub fn State.song_ids(self, session_id: Str) -> SongIds {
  @songs_of(session_id).map(it => copy it.id)
}

pub fn State.lists_songs(self, session_id: Str, ids: [Text]) -> Bool {
  claim result == (every id in ids { brief.is_listed(self, session_id, id) })

  songs = @songs_of(session_id)
  ids.all(id => songs.any(song => song.id == id))
}

// These songs, in the order that their session has them.
pub fn State.tracks(self, session_id: Str, ids: [Text]) -> List<Track> {
  claim every track in result {
    ids.has(track.id) and brief.is_track_of(self, session_id, track)
  }

  claim every id in ids {
    if brief.is_listed(self, session_id, id) {
      any track in result { track.id == id }
    }
  }

  if ids.is_empty() { [] } else { numbered(@songs_of(session_id), Set.of(ids)) }
}

fn numbered(songs: [Song], wanted: Set<Text>) -> List<Track> {
  claim every track in result {
    wanted.has(track.id)
      and songs.get(track.number - 1) == some(Song { id: track.id, title: track.title })
  }

  claim every song in songs {
    if wanted.has(song.id) {
      any track in result { track.id == song.id }
    }
  }

  var found = List<Track>()
  for at, song in songs {
    if wanted.has(song.id) {
      found.push(Track { id: song.id, number: at + 1, title: song.title })
    }
  }

  found
}

pub fn State.is_song_named(self, session_id: Str, song_id: Str) -> Bool {
  claim result == brief.is_named(self, session_id, song_id)

  @credits_on(session_id).any(((_, credit)) => credit.songs.has(song_id))
    or @claims_on(session_id).any(((_, filed)) => filed.songs.has(song_id))
}

pub fn State.credits_on(self, session_id: Str) -> List<((Text, Text), Credit)> {
  claim every (key, credit) in result {
    key.0 == session_id and identical(@credits.row(key), some(credit))
  }

  claim every key: (Text, Text) {
    if key.0 == session_id and @credits.row(key) is not none {
      any row in result { row.0 == key }
    }
  }

  @credits.all().under(session_id).to_list()
}

// ## Claims

// Strangers decide how long this is, so a function that runs for each claim says that it never
// uses it.
pub fn State.claims_on(self, session_id: Str) -> List<(Text, Claim)> {
  claim every (id, filed) in result {
    filed.session_id == session_id and identical(@claims.row(id), some(filed))
  }

  claim every id: Text {
    if @claims.row(id) is some(filed) and filed.session_id == session_id {
      any row in result { row.0 == id }
    }
  }

  @claims.all_with_key(it => it.session, session_id).to_list()
}

pub fn State.accepted_claims_on(self, session_id: Str) -> List<(Text, Claim)> {
  claim every (id, filed) in result {
    filed.session_id == session_id
      and filed.status is :accepted
      and identical(@claims.row(id), some(filed))
  }

  claim every id: Text {
    if @claims.row(id) is some(filed)
        and filed.session_id == session_id
        and filed.status is :accepted {
      any row in result { row.0 == id }
    }
  }

  @claims.all_with_key(it => it.accepted, session_id).to_list()
}

pub fn State.claims_by(self, claimant_id: Str) -> List<(Text, Claim)> {
  claim every (id, filed) in result {
    filed.claimant_id == claimant_id and identical(@claims.row(id), some(filed))
  }

  claim every id: Text {
    if @claims.row(id) is some(filed) and filed.claimant_id == claimant_id {
      any row in result { row.0 == id }
    }
  }

  @claims.all_with_key(it => it.claimant, claimant_id).to_list()
}

pub fn State.has_claimed(self, account_id: Str) -> Bool {
  claim result == (any id: Text { @claims.row(id)?.claimant_id == account_id })

  not @claims_by(account_id).is_empty()
}

pub fn State.claims_on_by(self, session_id: Str, claimant_id: Str) -> List<(Text, Claim)> {
  claim every (id, filed) in result {
    filed.session_id == session_id
      and filed.claimant_id == claimant_id
      and identical(@claims.row(id), some(filed))
  }

  claim every id: Text {
    if @claims.row(id) is some(filed)
        and filed.session_id == session_id
        and filed.claimant_id == claimant_id {
      any row in result { row.0 == id }
    }
  }

  @claims.all_with_key(it => it.session_and_claimant, (session_id, claimant_id)).to_list()
}

pub fn State.claims_to(self, session_id: Str, part: Part) -> List<(Text, Claim)> {
  @claims_on(session_id).filter(((_, filed)) => instruments.are_same(filed.part, part))
}

pub fn State.open_claims_in(self, contest: Contest) -> List<(Text, Claim)> {
  claim @are_open_in(contest, result)

  @claims.all_with_key(it => it.open, contest).to_list()
}

pub spec fn State.are_open_in(self, contest: Contest, found: [(Text, Claim)]) -> Bool {
  (every (id, filed) in found {
    is_open_in(filed, contest) and identical(@claims.row(id), some(filed))
  })
    and (every id: Text {
      if @claims.row(id) is some(filed) and is_open_in(filed, contest) {
        any row in found { row.0 == id }
      }
    })
}

spec fn is_open_in(filed: Claim, contest: Contest) -> Bool {
  filed.status is :open
    and contest == (filed.session_id, Int(filed.part.instrument), name_key(filed.part.name))
}
