// What coordinators and admins do to other people's accounts. Each can change those of a lower
// rank, and admins can also demote or disable each other. Nobody can change their own, so an admin
// is always left. Any of them can match any account to the roster, including their own.
//
// Nothing here sets a password or an address, since whoever can do that can sign in as anyone, and
// read what's private to them. People choose their own passwords, by a link that's mailed to them.
import calls { Edit }
import fields
import server/backend { After, Staff, Tx }
import server/members
import server/password_reset
import ./account
import ./account_mail
import ./naming
import ./roles
import ./roles { Role }
import ./roster
import ./state { database, Match, Name, State }

// If the role went to whoever joined first, a stranger could take over a new server. If no admin
// can sign in, a new ADMIN_EMAIL adds another, who can then disable the old ones.
pub fn add_first_admin() {
  members.add_admin_from_env_with(
    "ADMIN_EMAIL",
    "ADMIN_PASSWORD",
    database,
    Role.admin.rank(),
    (draft, admin) => { draft.state.names.insert(admin.id, "Admin") },
  )
}

// `is_waiting` is for a newcomer, who can't see anything until they're matched to the roster.
pub data Account {
  key id: Text,
  name: Text,
  email: Text,
  role: Role,
  person_id: Text?,
  person_name: Text,
  is_waiting: Bool,
  is_invited: Bool,
  is_disabled: Bool,
  may_change: Bool,
}

pub Account is fields.Fields

// Newcomers are first.
export query list(staff: Staff) -> List<Account> {
  all = database.members().list().items.map(member => describe(database.state(), staff, member))
  all.sorted_by(it => (not it.is_waiting, naming.spelling(it.name)))
}

export query newcomer_count(staff: Staff) -> Int {
  database.members()
    .list().items
    .count(member => describe(database.state(), staff, member).is_waiting)
}

fn describe(db: State, staff: Staff, member: members.Member) -> Account {
  (role, person_id) = (roles.with_rank(member.role), db.person_id_of(member.id))
  Account {
    id: member.id,
    name: account.name_of(db, member.id),
    email: member.name,
    role,
    person_id,
    person_name: if person_id is some(id) { db.person(id).name } else { "" },
    is_waiting: person_id is none and role is :researcher and not member.disabled,
    is_invited: member.invited,
    is_disabled: member.disabled,
    may_change: member.role < staff.role
      or (member.role == staff.role and staff.role >= Role.admin.rank() and member.id != staff.id),
  }
}

// Lets a newcomer in, as the person with this id. With none, they're a newcomer again.
export mutation match_to_roster(
  _: Staff,
  edit db: State,
  edit tx: Tx,
  id: Text,
  change: Edit<Text?>,
) -> Text? {
  if tx.members.get(id) is none { fail calls.not_found("That account has been removed.") }
  person_id = change.over(db.person_id_of(id))
  if person_id is some(chosen) { put_match(edit db, id, chosen) } else { db.matches.remove(id) }
  person_id
}

fn put_match(edit db: State, account_id: Str, person_id: Str) {
  person = roster.find(db, person_id)
  if db.matches.find(it => it.person, person_id) is some((other_id, _)) and other_id != account_id {
    fail calls.invalid("{person.name} already has another account.")
  }

  db.matches.put(account_id, Match { person_id })
}

// Adds a member, and mails them a link. Until they've used it, inviting them again sends a new one.
// Checking the mail settings needs a port, which a transaction can't use. So this returns `After`,
// and Invitation's `save` is the transaction.
export mutation invite(
  _: Staff,
  name: Name,
  email: Text,
  role: Role,
  person_id: Text? = none,
) -> After<Invitation, ()> {
  account_mail.check_can_send()
  After(Invitation { name, email, role, person_id })
}

data Invitation { name: Name, email: Text, role: Role, person_id: Text? }

Invitation is backend.Change {
  fn save(self, staff: Staff, edit db: State, edit tx: Tx) {
    if @role is not :researcher { roles.check_at_least(staff.role, :admin) }
    member = password_reset.invite(edit tx, @email, members.as_staff(staff), database)
    members.set_role(edit tx, member.id, @role.rank(), members.as_staff(staff), database)
    db.names.put(member.id, @name)
    if @person_id is some(person_id) { put_match(edit db, member.id, person_id) }
  }
}

// Removes someone who hasn't accepted, which ends their link and frees their address.
export mutation withdraw(staff: Staff, edit db: State, edit tx: Tx, id: Text) {
  members.withdraw_invitation(edit tx, id, members.as_staff(staff), database)
  db.names.remove(id)
  db.matches.remove(id)
}

export mutation set_role(staff: Staff, edit _db: State, edit tx: Tx, id: Text, role: Role) {
  roles.check_at_least(staff.role, :admin)
  members.set_role(edit tx, id, role.rank(), members.as_staff(staff), database)
}

// For someone who has left. They're signed out and can't sign in, and their rows stay.
export mutation set_disabled(
  staff: Staff,
  edit _db: State,
  edit tx: Tx,
  id: Text,
  is_disabled: Bool,
) {
  if is_disabled {
    members.disable(edit tx, id, members.as_staff(staff), database)
  } else {
    members.enable(edit tx, id, members.as_staff(staff), database)
  }
}
