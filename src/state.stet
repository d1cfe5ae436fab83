// The tables that the server saves, and the rules that every change to them has to keep. Rows are
// held in memory, and each change is synced to a log on disk before the reply is sent.
part lookups

import server/members
import server/private_rows { Private }
import server/saved_state
import server/store
import ./instruments
import ./naming { name_key }
import ./records { Claim, Credit, Name, Recipients, Reminder, Session, Statement }
import ./roles
import ./roles { Role }
import ./rules

pub type State {
  // By account id. Show these to others, and not email addresses.
  pub names: store.Table<Text, Name> = store.Table(),

  // By account id. A credit may rest on someone's word under a name that has since been corrected.
  pub former_names: store.Table<Text, List<Name>> = store.Table(),
  pub sessions: store.Table<Text, Session> = store.Table(),  // by id

  // By session and id.
  pub credits: store.Table<(Text, Text), Credit, store.InMemory, CreditIndexes> = store.Table(),

  // The account that a name in the credits belongs to, by `name_key`. A player may go by several
  // names, but a name has only one account, so one credit never makes two witnesses.
  pub matches: store.Table<Text, Text, store.InMemory, MatchIndexes> = store.Table(),
  pub claims: store.Table<Text, Claim, store.InMemory, ClaimIndexes> = store.Table(),  // by id

  // By claim and witness. main.stet lists the only ways to look inside one.
  pub statements: store.Table<(Text, Text), Private<Statement>, store.InMemory, StatementIndexes> =
    store.Table(),

  // Each claim's last reminder, by the claim's id. Whom it went to depends on the statements, so
  // that's kept apart from what its claimant sees.
  pub reminders: store.Table<Text, Reminder> = store.Table(),
  pub recipients: store.Table<Text, Recipients> = store.Table(),
}

pub State is store.Tables

pub data CreditIndexes { name: store.Index<Text> }

pub CreditIndexes is store.Indexes<(Text, Text), Credit> {
  fn add_keys(edit self, _key: (Text, Text), credit: Credit) { @name.add(name_key(credit.name)) }
}

pub data MatchIndexes { account: store.Index<Text> }

pub MatchIndexes is store.Indexes<Text, Text> {
  fn add_keys(edit self, _key: Text, account_id: Text) { @account.add(account_id) }
}

pub data ClaimIndexes {
  session: store.Index<Text>,
  claimant: store.Index<Text>,
  session_and_claimant: store.Index<(Text, Text)>,
  undecided: store.Index<Text>,  // by claimant, and including those that were withdrawn
  accepted: store.Index<Text>,   // by session
  open: store.Index<Contest>,
}

pub ClaimIndexes is store.Indexes<Text, Claim> {
  fn add_keys(edit self, _id: Text, filed: Claim) {
    @session.add(filed.session_id)
    @claimant.add(filed.claimant_id)
    @session_and_claimant.add((filed.session_id, filed.claimant_id))
    if filed.decision is none { @undecided.add(filed.claimant_id) }
    if filed.status is :accepted { @accepted.add(filed.session_id) }
    if filed.status is :open { @open.add(contest_key(filed)) }
  }
}

// A session and a part.
pub type Contest = (Text, Int, Text)

pub fn contest_key(filed: Claim) -> Contest {
  (instrument, name) = instruments.key(filed.part)
  (filed.session_id, instrument, name)
}

pub data StatementIndexes { witness: store.Index<Text> }

pub StatementIndexes is store.Indexes<(Text, Text), Private<Statement>> {
  fn add_keys(edit self, _key: (Text, Text), stored: Private<Statement>) {
    @witness.add(stored.owner)
  }
}

pub const database = saved_state.Database<State>.new()

// People sign in with an email address that they've shown is theirs. Their sign-in is in a cookie.
pub const store_options: saved_state.Options = saved_state.Options {
  members: members.Options {
    token_transport: :cookie,
    names: :confirmed_emails,
    top_role: Role.archivist.rank(),  // so that an archivist who leaves can be removed by another
  },
}

pub State is saved_state.Stored {
  keeps_members = true
  keeps_jobs = true
  staff_role = Role.archivist.rank()

  // This runs after every change, whichever mutation, job or sign-up made it. If a rule is broken,
  // nothing is saved. Each `proved require` has the prover show that no mutation breaks that rule.
  fn rules(before: State, after: State, edit tx: saved_state.Tx) {
    // A new table won't compile until it's listed here, as a reminder to give it a rule.
    State {
      names: _,
      former_names: _,
      sessions: _,
      credits: _,
      matches: _,
      claims: _,
      statements: _,
      reminders: _,
      recipients: _,
    } = after

    is_archivist = roles.is_archivist(tx.role)

    kept_names = tx.keeps_rule(
      "only an archivist sets someone else's name, or changes one",
      is_archivist or rules.is_only_name_own_and_new(before, after, tx.user_id),
    )
    proved require kept_names

    kept_history = tx.keeps_rule(
      "an account still goes by each name that it has had",
      rules.are_names_remembered(before, after),
    )
    proved require kept_history

    // A proof can't follow the accounts through a change, so this one is only guarded here. The
    // claim about `set_role` in main.stet proves it of every promotion.
    tx.guard_rule(
      "nobody who has made a claim becomes an archivist",
      rules.are_claimants_kept_from_desk(before, after, tx.members),
    )

    kept_catalog = tx.keeps_rule(
      "only an archivist changes the catalog",
      is_archivist or rules.is_catalog_unchanged(before, after),
    )
    proved require kept_catalog

    kept_claimants = tx.keeps_rule(
      "a claim begins open, in the name of the player who makes it",
      rules.are_new_claims_own(before, after, tx.user_id, is_archivist),
    )
    proved require kept_claimants

    kept_wording =
      tx.keeps_rule("a claim is never reworded or removed", rules.is_wording_kept(before, after))
    proved require kept_wording

    kept_steps = tx.keeps_rule(
      "only its claimant withdraws a claim, and only an archivist who isn't its claimant decides it",
      rules.are_steps_allowed(before, after, tx.user_id, is_archivist),
    )
    proved require kept_steps

    kept_support = tx.keeps_rule(
      "a claim is only accepted, and a song granted, with support or other evidence",
      rules.are_acceptances_supported(before, after),
    )
    proved require kept_support

    kept_grants = tx.keeps_rule(
      "a claim is accepted for some of its songs, and for only some with a message",
      rules.are_grants_claimed(before, after),
    )
    proved require kept_grants

    kept_single = tx.keeps_rule(
      "a claim isn't made or reopened over one of its claimant's own",
      rules.are_claims_single(before, after),
    )
    proved require kept_single

    kept_parts = tx.keeps_rule(
      "a new claim or credit to another instrument names it",
      rules.are_new_parts_named(before, after),
    )
    proved require kept_parts

    kept_limits = tx.keeps_rule(
      "a player makes only so many claims",
      rules.are_new_claims_within_limits(before, after),
    )
    proved require kept_limits

    kept_authors = tx.keeps_rule(
      "only its witness writes a statement, and it's never removed",
      rules.are_statements_own(before, after, tx.user_id),
    )
    proved require kept_authors

    kept_apart = tx.keeps_rule(
      "nobody answers their own claim",
      rules.are_statements_about_others(before, after),
    )
    proved require kept_apart

    kept_witnesses = tx.keeps_rule(
      "only a player on the session answers a claim, while it's open",
      rules.were_witnesses_asked(before, after),
    )
    proved require kept_witnesses

    kept_senders = tx.keeps_rule(
      "only its claimant or an archivist sends a claim's reminder, while it's open",
      rules.are_reminders_allowed(before, after, tx.user_id, is_archivist),
    )
    proved require kept_senders

    kept_waits = tx.keeps_rule(
      "a reminder comes at least seven days after its claim, or the last reminder",
      rules.are_reminders_spaced(before, after, tx.now),
    )
    proved require kept_waits

    kept_recipients = tx.keeps_rule(
      "whom a reminder went to only changes with a new reminder",
      rules.are_recipients_kept(before, after),
    )
    proved require kept_recipients
  }

  // A release also tests this on the rows that it starts with.
  fn invariants(before: State, after: State, edit checks: saved_state.Checks) {
    kept_sessions =
      checks.keeps_rule("a claim's session exists", rules.do_claims_have_sessions(before, after))
    proved require kept_sessions

    kept_songs = checks.keeps_rule(
      "a song that a claim or a known credit names is on its session's list",
      rules.are_named_songs_listed(before, after),
    )
    proved require kept_songs
  }
}
