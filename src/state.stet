// What the server saves, and the rules that it follows. Rows are held in memory, and each change is
// synced to a log on disk before the reply is sent.
import calls
import server/members
import server/saved_state
import server/store
import ./records { Credit, Name, name_key, Session }
import ./roles
import ./roles { Role }

pub type State {
  // By account id. Show these to others, and not email addresses.
  pub names: store.Table<Text, Name> = store.Table(),
  pub sessions: store.Table<Text, Session> = store.Table(),  // by id

  // By session and id.
  pub credits: store.Table<(Text, Text), Credit, store.InMemory, CreditIndexes> = store.Table(),

  // The account that a name in the credits belongs to, by `name_key`. A player may go by several
  // names, but a name has only one account, so one credit never makes two witnesses.
  pub matches: store.Table<Text, Text, store.InMemory, MatchIndexes> = store.Table(),
}

pub State is store.Tables

pub data CreditIndexes { name: store.Index<Text> }

pub CreditIndexes is store.Indexes<(Text, Text), Credit> {
  fn add_keys(edit self, _key: (Text, Text), credit: Credit) { @name.add(name_key(credit.name)) }
}

pub data MatchIndexes { account: store.Index<Text> }

pub MatchIndexes is store.Indexes<Text, Text> {
  fn add_keys(edit self, _key: Text, account_id: Text) { @account.add(account_id) }
}

pub const database = saved_state.Database<State>.new()

// People sign in with an email address that they've shown is theirs. Their sign-in is in a cookie.
pub const store_options: saved_state.Options = saved_state.Options {
  members: members.Options {
    token_transport: :cookie,
    names: :confirmed_emails,
    top_role: Role.archivist.rank(),  // so that an archivist who leaves can be removed by another
  },
}

pub State is saved_state.Stored {
  keeps_members = true
  keeps_jobs = true
  staff_role = Role.archivist.rank()

  // This runs after every change, whichever mutation, job or sign-up made it. If a rule is broken,
  // nothing is saved. Each `proved require` has the prover show that no mutation breaks that rule.
  fn rules(before: State, after: State, edit tx: saved_state.Tx) {
    State { names, sessions, credits, matches } = after
    is_archivist = roles.is_archivist(tx.role)

    only_own_name = names.all_changes(before.names, (id, _, _) => id == tx.user_id)
    tx.guard_rule("only an archivist can set someone else's name", only_own_name or is_archivist)

    is_catalog_unchanged = sessions.all_changes(before.sessions, (_, _, _) => false)
      and credits.all_changes(before.credits, (_, _, _) => false)
      and matches.all_changes(before.matches, (_, _, _) => false)
    kept_catalog =
      tx.keeps_rule("only an archivist changes the catalog", is_archivist or is_catalog_unchanged)
    proved require kept_catalog
  }
}

pub fn State.name_of(self, account_id: Str) -> Text { @names.get(account_id) else "" }

pub fn State.session(self, id: Str) -> Session {
  @sessions.get(id) else fail calls.not_found("That session isn't in the archive.")
}

pub fn State.credits_on(self, session_id: Str) -> List<Credit> {
  @credits.all().under(session_id).values()
}

pub fn State.account_for(self, name: Str) -> Text? { @matches.get(name_key(name)) }
