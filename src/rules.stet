// The tests that `State.rules` makes of every change. Each looks only at the rows that changed.
import server/members { Members }
import ./evidence
import ./instruments
import ./overlap
import ./roles
import ./room
import ./state { State }

pub fn is_catalog_unchanged(before: State, after: State) -> Bool {
  after.sessions.all_changes(before.sessions, (_, _, _) => false)
    and after.credits.all_changes(before.credits, (_, _, _) => false)
    and after.matches.all_changes(before.matches, (_, _, _) => false)
}

// People name themselves once, as they join. Otherwise a claim could change hands after witnesses
// had answered it.
pub fn is_only_name_own_and_new(before: State, after: State, user_id: Str) -> Bool {
  after.names.all_changes(before.names, (id, earlier, _) => id == user_id and earlier is none)
    and after.former_names.all_changes(before.former_names, (_, _, _) => false)
}

// A claimant who lost a name would shake off the credits that rest on their word.
pub fn are_names_remembered(before: State, after: State) -> Bool {
  are_added = after.names.all_changes(before.names, (id, earlier, later) => {
    name = earlier else return true
    later is none or (after.former_names.get(id) else []).has(name)
  })

  are_kept = after.former_names.all_changes(before.former_names, (id, earlier, later) => {
    not after.names.has(id) or (earlier else []).all(name => (later else []).has(name))
  })

  are_added and are_kept
}

// An archivist can read every statement, including those about a claim of their own. A claim that
// was already on its way can be saved after the promotion, so this tests both orders.
pub fn are_claimants_kept_from_desk(before: State, after: State, accounts: Members) -> Bool {
  accounts.new_roles().all(it => not roles.is_archivist(it.role) or not after.has_claimed(it.id))
    and after.claims.all_new_values(
      before.claims,
      it => it.claimant_id,
      id => { not roles.is_archivist_now(accounts, id) },
    )
}

// ## Claims

pub fn are_new_claims_own(before: State, after: State, user_id: Str, is_archivist: Bool) -> Bool {
  after.claims.all_changes(before.claims, (_, earlier, later) => {
    earlier is not none
      or (later?.claimant_id == user_id and later?.status == :open and not is_archivist)
  })
}

pub fn is_wording_kept(before: State, after: State) -> Bool {
  after.claims.all_changes(before.claims, (_, earlier, later) => {
    earlier is none or later.map(it => it.wording()) == earlier.map(it => it.wording())
  })
}

pub fn are_steps_allowed(before: State, after: State, user_id: Str, is_archivist: Bool) -> Bool {
  after.claims.all_changes(before.claims, (_, earlier, later) => {
    (some(from), some(to)) = (earlier, later) else return true
    is_own = from.claimant_id == user_id
    match (from.status, to.status) {
      (:open, :withdrawn) => is_own
      (:open, :accepted | :declined) => is_archivist and not is_own
      (:accepted | :declined, :open) => is_archivist and not is_own
      else => false
    }
  })
}

// `evidence.gather` is proved to find a claim ready, and a song supported, just when brief.stet
// says so.
pub fn are_acceptances_supported(before: State, after: State) -> Bool {
  after.claims.all_changes(before.claims, (id, _, later) => {
    filed = later else return true
    if filed.status is not :accepted { return true }
    if filed.decision is some(it) and not it.other_evidence.is_blank() { return true }
    earlier = before.claims.get(id) else return false
    tally = evidence.gather(before, id, earlier).tally
    tally.is_ready and filed.granted().all(song => tally.supported.has(song))
  })
}

// An empty grant would pass for a credit whose songs aren't known.
pub fn are_grants_claimed(before: State, after: State) -> Bool {
  after.claims.all_changes(before.claims, (_, _, later) => {
    filed = later else return true
    granted = filed.granted()
    if filed.status is not :accepted { return granted.is_empty() }
    has_message = filed.decision is some(it) and not it.message.is_blank()
    granted.all(song => filed.songs.has(song))
      and granted.is_empty() == filed.songs.is_empty()
      and (has_message or filed.songs.all(song => granted.has(song)))
  })
}

// Two on one song would ask the witnesses twice, and either could keep a credit that the other had
// lost.
pub fn are_claims_single(before: State, after: State) -> Bool {
  after.claims.all_changes(before.claims, (id, earlier, later) => {
    filed = later else return true
    if not filed.stands() or earlier?.status == :open { return true }
    overlap.claims_barring(after, filed).all(((other_id, _)) => other_id == id)
  })
}

// An earlier release's unnamed parts stay as they are.
pub fn are_new_parts_named(before: State, after: State) -> Bool {
  after.claims.all_new_values(before.claims, it => it.part, it => instruments.refusal(it) is none)
    and after.credits.all_new_values(
      before.credits,
      it => it.part,
      it => instruments.refusal(it) is none,
    )
}

// Anyone can join, a claim is never removed, and other people's screens have to list it. These
// allow a claim to every listed part twice over, and more sessions than an archivist could keep up
// with.
pub const max_claims_on_session = 50
pub const max_undecided_claims = 1_000

pub fn are_new_claims_within_limits(before: State, after: State) -> Bool {
  after.claims.all_changes(before.claims, (_, earlier, later) => {
    (none, some(filed)) = (earlier, later) else return true
    here = (filed.session_id, filed.claimant_id)
    after.claims.count_by(it => it.session_and_claimant, here) <= max_claims_on_session
      and after.claims.count_by(it => it.undecided, filed.claimant_id) <= max_undecided_claims
  })
}

// A claim can lose its session by being made, or by the session's removal.
pub fn do_claims_have_sessions(before: State, after: State) -> Bool {
  after.claims.all_new_values(before.claims, it => it.session_id, id => after.sessions.has(id))
    and after.sessions.all_changes(before.sessions, (id, _, later) => {
      later is not none or after.claims.count_by(it => it.session, id) == 0
    })
}

// ## Songs

// A song can be missing because a row has just named it, or because it has just been removed.
pub fn are_named_songs_listed(before: State, after: State) -> Bool {
  are_credited_listed = after.credits.all_changes(before.credits, ((session_id, _), _, later) => {
    credit = later else return true
    after.lists_songs(session_id, credit.songs)
  })

  are_claimed_listed = after.claims.all_changes(before.claims, (_, earlier, later) => {
    filed = later else return true
    earlier.map(it => it.wording()) == filed.wording()
      or after.lists_songs(filed.session_id, filed.songs)
  })

  are_kept = after.sessions.all_changes(before.sessions, (session_id, earlier, _) => {
    session = earlier else return true
    kept = after.song_ids(session_id)
    session.songs.all(song => kept.has(song.id) or not after.is_song_named(session_id, song.id))
  })

  are_credited_listed and are_claimed_listed and are_kept
}

// ## Statements

pub fn are_statements_own(before: State, after: State, user_id: Str) -> Bool {
  after.statements.all_changes(before.statements, ((_, witness_id), _, later) => {
    witness_id == user_id and later?.owner == witness_id
  })
}

pub fn are_statements_about_others(before: State, after: State) -> Bool {
  after.statements.all_changes(before.statements, ((claim_id, witness_id), _, _) => {
    after.claims.get(claim_id) is some(filed) and filed.claimant_id != witness_id
  })
}

pub fn were_witnesses_asked(before: State, after: State) -> Bool {
  after.statements.all_changes(before.statements, ((claim_id, witness_id), _, _) => {
    before.claims.get(claim_id) is some(filed)
      and filed.status is :open
      and room.is_credited(before, filed.session_id, witness_id)
  })
}

// ## Reminders

pub fn are_reminders_allowed(
  before: State,
  after: State,
  user_id: Str,
  is_archivist: Bool,
) -> Bool {
  after.reminders.all_changes(before.reminders, (claim_id, _, _) => {
    before.claims.get(claim_id) is some(filed)
      and filed.status is :open
      and (is_archivist or filed.claimant_id == user_id)
  })
}

// Removing or backdating a reminder would cut the next wait short.
pub fn are_reminders_spaced(before: State, after: State, now: Moment) -> Bool {
  after.reminders.all_changes(before.reminders, (claim_id, earlier, later) => {
    filed = before.claims.get(claim_id) else return false
    later?.at == now and now - (earlier?.at else filed.made_at) >= 24h * 7
  })
}

pub fn are_recipients_kept(before: State, after: State) -> Bool {
  after.recipients.all_changes(before.recipients, (claim_id, _, later) => {
    later is not none and after.reminders.get(claim_id)?.at != before.reminders.get(claim_id)?.at
  })
}
