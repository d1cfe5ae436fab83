// What archivists do to other people's accounts, including each other's. Nobody can change their
// own, so an archivist is always left.
//
// Nothing here sets a password or an address, since whoever can do that can sign in as anyone, and
// read what's private to them. People choose their own passwords, by a link that's mailed to them.
import calls { Edit }
import fields
import server/backend { After, Staff, Tx }
import server/members
import server/password_reset
import ./access
import ./account_mail
import ./records { Name }
import ./roles
import ./roles { Role }
import ./state { database, State }

// If the role went to whoever joined first, a stranger could take over a new server. If no
// archivist can sign in, a new ADMIN_EMAIL adds another, who can then disable the old ones.
pub fn add_first_archivist() {
  members.add_admin_from_env_with(
    "ADMIN_EMAIL",
    "ADMIN_PASSWORD",
    database,
    Role.archivist.rank(),
    (draft, archivist) => { draft.state.names.insert(archivist.id, "The archivist") },
  )
}

pub data Person {
  key id: Text,
  name: Name,
  email: Text,
  role: Role,
  is_invited: Bool,
  is_disabled: Bool,
  may_change: Bool,
}

pub Person is fields.Fields

export query list(staff: Staff) -> List<Person> {
  database.members().list().items.map(member => Person {
    id: member.id,
    name: database.state().names.get(member.id) else "Unnamed",
    email: member.name,
    role: roles.with_rank(member.role),
    is_invited: member.invited,
    is_disabled: member.disabled,
    may_change: member.id != staff.id,
  })
}

// Two accounts may have the same name, so a claim is reviewed with its claimant's address beside
// it.
export query email_of(_: Staff, id: Text) -> Text { database.members().get(id)?.name else "" }

// Adds a member, and mails them a link. Until they've used it, inviting them again sends a new one.
// Checking the mail settings needs a port, which a transaction can't use. So this returns `After`,
// and Invitation's `save` is the transaction.
export mutation invite(_: Staff, name: Name, email: Text, role: Role) -> After<Invitation, ()> {
  account_mail.check_can_send()
  After(Invitation { name, email, role })
}

data Invitation { name: Name, email: Text, role: Role }

Invitation is backend.Change {
  fn save(self, staff: Staff, edit db: State, edit tx: Tx) {
    member = password_reset.invite(edit tx, @email, members.as_staff(staff), database)
    give_role(staff, db, edit tx, member.id, @role)
    set_name(edit db, member.id, @name)
  }
}

// Removes someone who hasn't accepted, which ends their link and frees their address.
export mutation withdraw(staff: Staff, edit db: State, edit tx: Tx, id: Text) {
  members.withdraw_invitation(edit tx, id, members.as_staff(staff), database)
  db.names.remove(id)
  db.former_names.remove(id)
  for name in db.matches.all_with_key(it => it.account, id).keys() { db.matches.remove(name) }
}

export mutation set_role(staff: Staff, edit db: State, edit tx: Tx, id: Text, role: Role) {
  give_role(staff, db, edit tx, id, role)
}

fn give_role(staff: Staff, db: State, edit tx: Tx, id: Str, role: Role) {
  claim before members.set_role(_, account_id, rank, _, _) {
    not roles.is_archivist(rank) or not db.has_claimed(account_id)
  }

  access.check_may_have_role(db, id, role)
  members.set_role(edit tx, id, role.rank(), members.as_staff(staff), database)
}

// An accepted claim is credited under its account's name, so a slip in that has to be mendable.
// Players can't rename themselves, or a claim could change hands after witnesses had answered it.
export mutation rename(_: Staff, edit db: State, id: Text, change: Edit<Name>) -> Name {
  name = change.over(db.names.get(id) else fail calls.not_found("That account no longer exists."))
  set_name(edit db, id, name)
  name
}

fn set_name(edit db: State, id: Str, name: Name) {
  if db.names.get(id) is some(earlier) {
    var formers = db.former_names.get(id) else []
    if not formers.has(earlier) { formers.push(earlier) }
    db.former_names.put(id, formers)
  }

  db.names.put(id, name)
}

// For someone who has left. They're signed out and can't sign in, and their rows stay.
export mutation set_disabled(
  staff: Staff,
  edit _db: State,
  edit tx: Tx,
  id: Text,
  is_disabled: Bool,
) {
  if is_disabled {
    members.disable(edit tx, id, members.as_staff(staff), database)
  } else {
    members.enable(edit tx, id, members.as_staff(staff), database)
  }
}
