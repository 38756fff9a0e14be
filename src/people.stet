// What researchers and admins do to other people's accounts. Each can change those of a lower rank,
// and admins can also demote or disable each other. Nobody can change their own, so an admin is
// always left.
//
// Nothing here sets a password or an address, since whoever can do that can sign in as anyone, and
// read what's private to them. People choose their own passwords, by a link that's mailed to them.
import fields
import server/backend { After, Staff, Tx }
import server/members
import server/password_reset
import ./access
import ./account
import ./account { UserName }
import ./account_mail
import ./plain_text { plain_form }
import ./roles
import ./roles { Role }
import ./state { database, State }
import ./volunteering

// If the role went to whoever joined first, a stranger could take over a new server. If no admin
// can sign in, a new ADMIN_EMAIL adds another, who can then disable the old ones.
pub fn add_first_admin() {
  members.add_admin_from_env_with(
    "ADMIN_EMAIL",
    "ADMIN_PASSWORD",
    database,
    Role.admin.rank(),
    (draft, admin) => { draft.state.names.insert(admin.id, "Admin") },
  )
}

pub type Standing = taking_part | on_a_break | not_taking_part | invited | disabled

// `answered` counts their answers to the current expressions.
pub data Person {
  key id: Text,
  name: Text,
  email: Text,
  role: Role,
  standing: Standing,
  answered: Int,
  may_change: Bool,
  may_take_out: Bool,
}

pub Person is fields.Fields

fn standing_of(db: State, member: members.Member) -> Standing {
  if member.disabled { return :disabled }
  if member.invited { return :invited }
  volunteer = db.volunteers.get(member.id) else return :not_taking_part
  if volunteer.is_on_break { :on_a_break } else { :taking_part }
}

export query list(staff: Staff) -> List<Person> {
  db = database.state()
  expressions = db.current_expressions()
  database.members().list().items.map(member => Person {
    id: member.id,
    name: account.name_of(db, member.id),
    email: member.name,
    role: roles.with_rank(member.role),
    standing: standing_of(db, member),
    answered: expressions.count(((id, _)) => db.answers.has((id, member.id))),
    may_change: member.role < staff.role
      or (member.role == staff.role and staff.role >= Role.admin.rank() and member.id != staff.id),
    may_take_out: staff.role >= Role.admin.rank()
      and member.disabled
      and db.volunteers.has(member.id),
  })
}

// The address of each account that shares its name with another, by id. It's a query of its own, so
// that no type which a volunteer is sent has room for an address.
export query namesakes(_: Staff) -> Map<Text, Text> {
  db = database.state()
  everyone = database.members().list().items
  names = everyone.map(member => plain_form(account.name_of(db, member.id)))
  var counts = Map<Text, Int>(), addresses = Map<Text, Text>()
  for name in names { counts.get_or_insert(name, 0) += 1 }
  for i, member in everyone {
    if counts.get(names[i]) != 1 { addresses[member.id] = member.name }
  }

  addresses
}

// Adds a member, and mails them a link. Until they've used it, inviting them again sends a new one.
// Checking the mail settings needs a port, which a transaction can't use. So this returns `After`,
// and Invitation's `save` is the transaction.
export mutation invite(_: Staff, name: UserName, email: Text, role: Role) -> After<Invitation, ()> {
  account_mail.check_can_send()
  After(Invitation { name, email, role })
}

data Invitation { name: UserName, email: Text, role: Role }

Invitation is backend.Change {
  fn save(self, staff: Staff, edit db: State, edit tx: Tx) {
    if @role is not :volunteer { roles.check_at_least(staff.role, :admin) }
    member = password_reset.invite(edit tx, @email, members.as_staff(staff), database)
    give_role(staff, db, edit tx, member.id, @role)
    db.names.put(member.id, @name)
  }
}

// Removes someone who hasn't accepted, which ends their link and frees their address.
export mutation withdraw(staff: Staff, edit db: State, edit tx: Tx, id: Text) {
  members.withdraw_invitation(edit tx, id, members.as_staff(staff), database)
  db.names.remove(id)
}

export mutation set_role(staff: Staff, edit db: State, edit tx: Tx, id: Text, role: Role) {
  roles.check_at_least(staff.role, :admin)
  give_role(staff, db, edit tx, id, role)
}

// main.stet claims that nothing else changes an account's role.
pub fn give_role(staff: Staff, db: State, edit tx: Tx, id: Text, role: Role) {
  claim before members.set_role(_, given_id, rank, _, _) {
    rank < Role.researcher.rank()
      or (staff.role >= Role.admin.rank()
        and not db.volunteers.has(given_id)
        and not db.was_ever_invited(given_id))
  }

  if role is not :volunteer { roles.check_at_least(staff.role, :admin) }
  access.check_may_have_role(db, id, role)
  members.set_role(edit tx, id, role.rank(), members.as_staff(staff), database)
}

// For someone who has left. They're signed out and can't sign in, and their rows stay.
export mutation set_disabled(
  staff: Staff,
  edit db: State,
  edit tx: Tx,
  id: Text,
  is_disabled: Bool,
) {
  if is_disabled {
    members.disable(edit tx, id, members.as_staff(staff), database)
    stop_pairing(edit db, staff, id)
  } else {
    members.enable(edit tx, id, members.as_staff(staff), database)
  }
}

// A disabled volunteer can't sign in to leave, as when they've turned out to be under 18. Their
// account stays disabled.
export mutation take_out(_: Staff, edit db: State, edit tx: Tx, id: Text) {
  claim succeeds
    == (tx.role >= Role.admin.rank()
      and tx.members.get(id)?.disabled == true
      and (old db).volunteers.has(id))
  claim if succeeds { not db.volunteers.has(id) }

  // Nobody else loses anything.
  claim every key: (Text, Text) {
    key.1 == id or db.answers.row(key) == (old db).answers.row(key)
  }

  claim every key: (Text, Text, Text) {
    key.0 == id or db.agreed_answers.row(key) == (old db).agreed_answers.row(key)
  }

  claim identical(db.interviews, (old db).interviews)

  access.check_may_take_out(db, tx, id)
  if db.has_open_interview(id) { panic("disabling an account cancels its open interviews") }
  volunteering.erase(edit db, id)
}

// Nobody should be left waiting for a partner who can't sign in.
fn stop_pairing(edit db: State, staff: Staff, volunteer_id: Text) {
  _ = db.volunteers.update(volunteer_id, volunteer => { volunteer.is_on_break = true })
  for (id, saved) in access.interviews_of(db, staff, volunteer_id) {
    if saved.stage.is_open() { db.interviews.put(id, saved.canceled()) }
  }
}
