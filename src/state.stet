// What the server saves, and the rules that it follows. Rows are held in memory, and each change is
// synced to a log on disk before the reply is sent.
import calls
import server/members
import server/private_rows { Private }
import server/saved_state
import server/store
import ../share/parts { Part }
import ../share/tracks { Track }
import ./brief
import ./instruments
import ./records {
  are_spelled_alike, Claim, Credit, Name, name_key, Recipients, Reminder, Session, share_two_words,
  Song, SongIds, Statement,
}
import ./roles
import ./roles { Role }
import ./rules

pub type State {
  // By account id. Show these to others, and not email addresses.
  pub names: store.Table<Text, Name> = store.Table(),

  // By account id. A credit may rest on someone's word under a name that has since been corrected.
  pub former_names: store.Table<Text, List<Name>> = store.Table(),
  pub sessions: store.Table<Text, Session> = store.Table(),  // by id

  // By session and id.
  pub credits: store.Table<(Text, Text), Credit, store.InMemory, CreditIndexes> = store.Table(),

  // The account that a name in the credits belongs to, by `name_key`. A player may go by several
  // names, but a name has only one account, so one credit never makes two witnesses.
  pub matches: store.Table<Text, Text, store.InMemory, MatchIndexes> = store.Table(),
  pub claims: store.Table<Text, Claim, store.InMemory, ClaimIndexes> = store.Table(),  // by id

  // By claim and witness. main.stet lists the only ways to look inside one.
  pub statements: store.Table<(Text, Text), Private<Statement>, store.InMemory, StatementIndexes> =
    store.Table(),

  // Each claim's last reminder, by the claim's id. Whom it went to depends on the statements, so
  // that's kept apart from what its claimant sees.
  pub reminders: store.Table<Text, Reminder> = store.Table(),
  pub recipients: store.Table<Text, Recipients> = store.Table(),
}

pub State is store.Tables

pub data CreditIndexes { name: store.Index<Text> }

pub CreditIndexes is store.Indexes<(Text, Text), Credit> {
  fn add_keys(edit self, _key: (Text, Text), credit: Credit) { @name.add(name_key(credit.name)) }
}

pub data MatchIndexes { account: store.Index<Text> }

pub MatchIndexes is store.Indexes<Text, Text> {
  fn add_keys(edit self, _key: Text, account_id: Text) { @account.add(account_id) }
}

pub data ClaimIndexes {
  session: store.Index<Text>,
  claimant: store.Index<Text>,
  session_and_claimant: store.Index<(Text, Text)>,
  undecided: store.Index<Text>,  // by claimant, and including those that were withdrawn
  accepted: store.Index<Text>,   // by session
  open: store.Index<Contest>,
}

pub ClaimIndexes is store.Indexes<Text, Claim> {
  fn add_keys(edit self, _id: Text, filed: Claim) {
    @session.add(filed.session_id)
    @claimant.add(filed.claimant_id)
    @session_and_claimant.add((filed.session_id, filed.claimant_id))
    if filed.decision is none { @undecided.add(filed.claimant_id) }
    if filed.status is :accepted { @accepted.add(filed.session_id) }
    if filed.status is :open { @open.add(contest_key(filed)) }
  }
}

// A session and a part.
pub type Contest = (Text, Int, Text)

pub fn contest_key(filed: Claim) -> Contest {
  (instrument, name) = instruments.key(filed.part)
  (filed.session_id, instrument, name)
}

pub data StatementIndexes { witness: store.Index<Text> }

pub StatementIndexes is store.Indexes<(Text, Text), Private<Statement>> {
  fn add_keys(edit self, _key: (Text, Text), stored: Private<Statement>) {
    @witness.add(stored.owner)
  }
}

pub const database = saved_state.Database<State>.new()

// People sign in with an email address that they've shown is theirs. Their sign-in is in a cookie.
pub const store_options: saved_state.Options = saved_state.Options {
  members: members.Options {
    token_transport: :cookie,
    names: :confirmed_emails,
    top_role: Role.archivist.rank(),  // so that an archivist who leaves can be removed by another
  },
}

pub State is saved_state.Stored {
  keeps_members = true
  keeps_jobs = true
  staff_role = Role.archivist.rank()

  // This runs after every change, whichever mutation, job or sign-up made it. If a rule is broken,
  // nothing is saved. Each `proved require` has the prover show that no mutation breaks that rule.
  fn rules(before: State, after: State, edit tx: saved_state.Tx) {
    // A new table won't compile until it's listed here, as a reminder to give it a rule.
    State {
      names: _,
      former_names: _,
      sessions: _,
      credits: _,
      matches: _,
      claims: _,
      statements: _,
      reminders: _,
      recipients: _,
    } = after

    is_archivist = roles.is_archivist(tx.role)

    kept_names = tx.keeps_rule(
      "only an archivist sets someone else's name, or changes one",
      is_archivist or rules.is_only_name_own_and_new(before, after, tx.user_id),
    )
    proved require kept_names

    kept_history = tx.keeps_rule(
      "an account still goes by each name that it has had",
      rules.are_names_remembered(before, after),
    )
    proved require kept_history

    // A proof can't follow the accounts through a change, so this one is only guarded here. The
    // claim about `set_role` in main.stet proves it of every promotion.
    tx.guard_rule(
      "nobody who has made a claim becomes an archivist",
      rules.are_claimants_kept_from_desk(before, after, tx.members),
    )

    kept_catalog = tx.keeps_rule(
      "only an archivist changes the catalog",
      is_archivist or rules.is_catalog_unchanged(before, after),
    )
    proved require kept_catalog

    kept_claimants = tx.keeps_rule(
      "a claim begins open, in the name of the player who makes it",
      rules.are_new_claims_own(before, after, tx.user_id, is_archivist),
    )
    proved require kept_claimants

    kept_wording =
      tx.keeps_rule("a claim is never reworded or removed", rules.is_wording_kept(before, after))
    proved require kept_wording

    kept_steps = tx.keeps_rule(
      "only its claimant withdraws a claim, and only an archivist who isn't its claimant decides it",
      rules.are_steps_allowed(before, after, tx.user_id, is_archivist),
    )
    proved require kept_steps

    kept_support = tx.keeps_rule(
      "a claim is only accepted, and a song granted, with support or other evidence",
      rules.are_acceptances_supported(before, after),
    )
    proved require kept_support

    kept_grants = tx.keeps_rule(
      "a claim is accepted for some of its songs, and for only some with a message",
      rules.are_grants_claimed(before, after),
    )
    proved require kept_grants

    kept_single = tx.keeps_rule(
      "a claim isn't made or reopened over one of its claimant's own",
      rules.are_claims_single(before, after),
    )
    proved require kept_single

    kept_parts = tx.keeps_rule(
      "a new claim or credit to another instrument names it",
      rules.are_new_parts_named(before, after),
    )
    proved require kept_parts

    kept_limits = tx.keeps_rule(
      "a player makes only so many claims",
      rules.are_new_claims_within_limits(before, after),
    )
    proved require kept_limits

    kept_authors = tx.keeps_rule(
      "only its witness writes a statement, and it's never removed",
      rules.are_statements_own(before, after, tx.user_id),
    )
    proved require kept_authors

    kept_apart = tx.keeps_rule(
      "nobody answers their own claim",
      rules.are_statements_about_others(before, after),
    )
    proved require kept_apart

    kept_witnesses = tx.keeps_rule(
      "only a player on the session answers a claim, while it's open",
      rules.were_witnesses_asked(before, after),
    )
    proved require kept_witnesses

    kept_senders = tx.keeps_rule(
      "only its claimant or an archivist sends a claim's reminder, while it's open",
      rules.are_reminders_allowed(before, after, tx.user_id, is_archivist),
    )
    proved require kept_senders

    kept_waits = tx.keeps_rule(
      "a reminder comes at least seven days after its claim, or the last reminder",
      rules.are_reminders_spaced(before, after, tx.now),
    )
    proved require kept_waits

    kept_recipients = tx.keeps_rule(
      "whom a reminder went to only changes with a new reminder",
      rules.are_recipients_kept(before, after),
    )
    proved require kept_recipients
  }

  // A release also tests this on the rows that it starts with.
  fn invariants(before: State, after: State, edit checks: saved_state.Checks) {
    kept_sessions =
      checks.keeps_rule("a claim's session exists", rules.do_claims_have_sessions(before, after))
    proved require kept_sessions

    kept_songs = checks.keeps_rule(
      "a song that a claim or a known credit names is on its session's list",
      rules.are_named_songs_listed(before, after),
    )
    proved require kept_songs
  }
}

// ## Finding rows

pub fn State.name_of(self, account_id: Str) -> Text { @names.get(account_id) else "" }

// Each name that their account has had, and the key of each that's matched to it.
pub fn State.names_of(self, account_id: Str) -> List<Text> {
  claim every name: Text {
    result.has(name)
      == (name == @name_of(account_id)
        or (@former_names.row(account_id) is some(formers) and (any it in formers { it == name }))
        or (@matches.row(name) is some(matched) and matched == account_id))
  }

  var found = @matches.all_with_key(it => it.account, account_id).keys()
  found.push(@name_of(account_id))
  found + (@former_names.get(account_id) else []).map(name => Text(name))
}

pub fn State.goes_by(self, account_id: Str, name: Str) -> Bool {
  claim result == brief.goes_by(self, account_id, name)

  @names_of(account_id).any(own => are_spelled_alike(name, own))
}

pub fn State.resembles(self, account_id: Str, name: Str) -> Bool {
  claim result == brief.resembles(self, account_id, name)

  own = @names_of(account_id).first_where(it => share_two_words(name, it))
  own is not none
}

pub fn State.session(self, id: Str) -> Session {
  @sessions.get(id) else fail calls.not_found("That session isn't in the archive.")
}

pub fn State.songs_of(self, session_id: Str) -> List<Song> {
  @sessions.get(session_id)?.songs else []
}

pub fn State.song_ids(self, session_id: Str) -> SongIds {
  @songs_of(session_id).map(it => copy it.id)
}

pub fn State.lists_songs(self, session_id: Str, ids: [Text]) -> Bool {
  claim result == (every id in ids { brief.is_listed(self, session_id, id) })

  songs = @songs_of(session_id)
  ids.all(id => songs.any(song => song.id == id))
}

// These songs, in the order that their session has them.
pub fn State.tracks(self, session_id: Str, ids: [Text]) -> List<Track> {
  claim every track in result {
    ids.has(track.id) and brief.is_track_of(self, session_id, track)
  }

  claim every id in ids {
    if brief.is_listed(self, session_id, id) {
      any track in result { track.id == id }
    }
  }

  if ids.is_empty() { [] } else { numbered(@songs_of(session_id), Set.of(ids)) }
}

fn numbered(songs: [Song], wanted: Set<Text>) -> List<Track> {
  claim every track in result {
    wanted.has(track.id)
      and songs.get(track.number - 1) == some(Song { id: track.id, title: track.title })
  }

  claim every song in songs {
    if wanted.has(song.id) {
      any track in result { track.id == song.id }
    }
  }

  var found = List<Track>()
  for at, song in songs {
    if wanted.has(song.id) {
      found.push(Track { id: song.id, number: at + 1, title: song.title })
    }
  }

  found
}

pub fn State.is_song_named(self, session_id: Str, song_id: Str) -> Bool {
  claim result == brief.is_named(self, session_id, song_id)

  @credits_on(session_id).any(((_, credit)) => credit.songs.has(song_id))
    or @claims_on(session_id).any(((_, filed)) => filed.songs.has(song_id))
}

pub fn State.credits_on(self, session_id: Str) -> List<((Text, Text), Credit)> {
  claim every (key, credit) in result {
    key.0 == session_id and identical(@credits.row(key), some(credit))
  }

  claim every key: (Text, Text) {
    if key.0 == session_id and @credits.row(key) is not none {
      any row in result { row.0 == key }
    }
  }

  @credits.all().under(session_id).to_list()
}

pub fn State.account_for(self, name: Str) -> Text? { @matches.get(name_key(name)) }

// Strangers decide how long this is, so a function that runs for each claim says that it never
// uses it.
pub fn State.claims_on(self, session_id: Str) -> List<(Text, Claim)> {
  claim every (id, filed) in result {
    filed.session_id == session_id and identical(@claims.row(id), some(filed))
  }

  claim every id: Text {
    if @claims.row(id) is some(filed) and filed.session_id == session_id {
      any row in result { row.0 == id }
    }
  }

  @claims.all_with_key(it => it.session, session_id).to_list()
}

pub fn State.accepted_claims_on(self, session_id: Str) -> List<(Text, Claim)> {
  claim every (id, filed) in result {
    filed.session_id == session_id
      and filed.status is :accepted
      and identical(@claims.row(id), some(filed))
  }

  claim every id: Text {
    if @claims.row(id) is some(filed)
        and filed.session_id == session_id
        and filed.status is :accepted {
      any row in result { row.0 == id }
    }
  }

  @claims.all_with_key(it => it.accepted, session_id).to_list()
}

pub fn State.claims_by(self, claimant_id: Str) -> List<(Text, Claim)> {
  claim every (id, filed) in result {
    filed.claimant_id == claimant_id and identical(@claims.row(id), some(filed))
  }

  claim every id: Text {
    if @claims.row(id) is some(filed) and filed.claimant_id == claimant_id {
      any row in result { row.0 == id }
    }
  }

  @claims.all_with_key(it => it.claimant, claimant_id).to_list()
}

pub fn State.has_claimed(self, account_id: Str) -> Bool {
  claim result == (any id: Text { @claims.row(id)?.claimant_id == account_id })

  not @claims_by(account_id).is_empty()
}

pub fn State.claims_on_by(self, session_id: Str, claimant_id: Str) -> List<(Text, Claim)> {
  claim every (id, filed) in result {
    filed.session_id == session_id
      and filed.claimant_id == claimant_id
      and identical(@claims.row(id), some(filed))
  }

  claim every id: Text {
    if @claims.row(id) is some(filed)
        and filed.session_id == session_id
        and filed.claimant_id == claimant_id {
      any row in result { row.0 == id }
    }
  }

  @claims.all_with_key(it => it.session_and_claimant, (session_id, claimant_id)).to_list()
}

pub fn State.claims_to(self, session_id: Str, part: Part) -> List<(Text, Claim)> {
  @claims_on(session_id).filter(((_, filed)) => instruments.are_same(filed.part, part))
}

pub fn State.open_claims_in(self, contest: Contest) -> List<(Text, Claim)> {
  claim @are_open_in(contest, result)

  @claims.all_with_key(it => it.open, contest).to_list()
}

pub spec fn State.are_open_in(self, contest: Contest, found: [(Text, Claim)]) -> Bool {
  (every (id, filed) in found {
    is_open_in(filed, contest) and identical(@claims.row(id), some(filed))
  })
    and (every id: Text {
      if @claims.row(id) is some(filed) and is_open_in(filed, contest) {
        any row in found { row.0 == id }
      }
    })
}

spec fn is_open_in(filed: Claim, contest: Contest) -> Bool {
  filed.status is :open
    and contest == (filed.session_id, Int(filed.part.instrument), name_key(filed.part.name))
}
