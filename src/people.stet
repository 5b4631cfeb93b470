// What facility managers do to other people's accounts, including each other's. Nobody can change
// their own, so a facility manager is always left.
//
// Nothing here sets a password or an address, since whoever can do that can sign in as anyone, and
// read what's private to them. People choose their own passwords, by a link that's mailed to them.
import fields
import server/backend { After, Staff, Tx }
import server/members
import server/password_reset
import ./account
import ./account { UserName }
import ./account_mail
import ./roles
import ./roles { Role }
import ./state { database, State }

// The first facility manager comes from the settings, so that a stranger can't take over a new
// server. A new ADMIN_EMAIL adds another, in case none can sign in.
pub fn add_first_admin() {
  members.add_admin_from_env_with(
    "ADMIN_EMAIL",
    "ADMIN_PASSWORD",
    database,
    Role.facility_manager.rank,
    (draft, admin) => { draft.state.names.insert(admin.id, "Facility manager") },
  )
}

pub data Person {
  key id: Text,
  name: Text,
  email: Text,
  role: Role,
  labs: Text,
  is_invited: Bool,
  is_disabled: Bool,
  may_change: Bool,
}

pub Person is fields.Fields

export query list(staff: Staff) -> List<Person> {
  db = database.state()
  database.members().list().items.map(member => Person {
    id: member.id,
    name: account.name_of(db, member.id),
    email: member.name,
    role: roles.with_rank(member.role),
    labs: db.labs_of(member.id).map(((_, lab)) => copy lab.name).join(", "),
    is_invited: member.invited,
    is_disabled: member.disabled,
    may_change: member.id != staff.id,
  })
}

// What an invitation changed for someone who already had one. `former_role` is none if their role
// is the same.
pub data Replaced { email: Text, role: Role, former_role: Role?, lost_labs: List<Text> }

// Adds a member, and mails them a link. Until they've used it, inviting them again sends a new one,
// and replaces their role and labs.
//
// Checking the mail settings needs a port, which a transaction can't use. So this returns `After`,
// and Invitation's `save` is the transaction.
export mutation invite(
  _: Staff,
  name: UserName,
  email: Text,
  role: Role,
  lab_id: Text? = none,
) -> After<Invitation, Replaced?> {
  account_mail.check_can_send()
  After(Invitation { name, email, role, lab_id })
}

data Invitation { name: UserName, email: Text, role: Role, lab_id: Text? }

Invitation is backend.Change {
  fn save(self, staff: Staff, edit db: State, edit tx: Tx) -> Replaced? {
    member = password_reset.invite(edit tx, @email, members.as_staff(staff), database)
    replaced = @changes_to(db, member)
    members.set_role(edit tx, member.id, @role.rank, members.as_staff(staff), database)
    db.names.put(member.id, @name)
    db.senders.put(member.id, staff.id)
    give_only_lab(edit db, member.id, @lab_id)
    replaced
  }
}

// This is none if they're new, or already have just what the invitation gives.
fn Invitation.changes_to(self, db: State, member: members.Member) -> Replaced? {
  if not db.names.has(member.id) { return none }
  was = roles.with_rank(member.role)
  lost = db.labs_of(member.id).filter(((id, _)) => id != @lab_id)
  if was == @role and lost.is_empty() { return none }
  Replaced {
    email: member.name,
    role: @role,
    former_role: if was == @role { none } else { was },
    lost_labs: lost.map(((_, lab)) => Text(lab.name)),
  }
}

fn give_only_lab(edit db: State, id: Text, given_id: Text?) {
  claim if succeeds {
    every lab_id: Text { manages(db, id, lab_id) == (given_id == lab_id) }
  }

  claim every other: Text {
    every lab_id: Text {
      other == id or manages(db, other, lab_id) == manages(old db, other, lab_id)
    }
  }

  claim every lab_id: Text { db.labs.row(lab_id)?.name == (old db).labs.row(lab_id)?.name }

  theirs = db.labs_of(id)
  for at, (lab_id, _) in theirs {
    invariant every key: Text { db.labs.row(key)?.name == (old db).labs.row(key)?.name }
    invariant every key: Text {
      if key != given_id and manages(db, id, key) {
        any i in at..theirs.size { theirs[i].0 == key }
      }
    }

    if lab_id == given_id { continue }
    _ = db.labs.update(lab_id, lab => lab.manager_ids.retain(other => other != id))
  }

  lab_id = given_id else return
  var lab = db.lab(lab_id)
  if not lab.manager_ids.has(id) { lab.manager_ids.push(id) }
  db.labs.put(lab_id, lab)
}

spec fn manages(db: State, id: Text, lab_id: Text) -> Bool {
  db.labs.row(lab_id) is some(lab) and lab.manager_ids.has(id)
}

export mutation withdraw(staff: Staff, edit db: State, edit tx: Tx, id: Text) {
  remove_invited(staff, edit db, edit tx, id)
}

// Returns the addresses whose invitations a demotion withdrew.
export mutation set_role(
  staff: Staff,
  edit db: State,
  edit tx: Tx,
  id: Text,
  role: Role,
) -> List<Text> {
  members.set_role(edit tx, id, role.rank, members.as_staff(staff), database)
  if role is :facility_manager { [] } else { withdraw_sent_by(staff, edit db, edit tx, id) }
}

// For someone who has left. They're signed out and can't sign in, and their rows stay. Returns the
// addresses whose invitations were withdrawn.
export mutation set_disabled(
  staff: Staff,
  edit db: State,
  edit tx: Tx,
  id: Text,
  is_disabled: Bool,
) -> List<Text> {
  if is_disabled {
    members.disable(edit tx, id, members.as_staff(staff), database)
    withdraw_sent_by(staff, edit db, edit tx, id)
  } else {
    members.enable(edit tx, id, members.as_staff(staff), database)
    []
  }
}

fn withdraw_sent_by(staff: Staff, edit db: State, edit tx: Tx, sender_id: Str) -> List<Text> {
  var addresses = List<Text>()
  for (id, sent_by) in db.senders.all().to_list() {
    invariant every key: Text { db.labs.row(key)?.name == (old db).labs.row(key)?.name }

    if sent_by != sender_id { continue }
    member = tx.members.get(id) else panic("an invitation's row is removed with its account")
    addresses.push(member.name)
    remove_invited(staff, edit db, edit tx, id)
  }

  addresses.sorted()
}

// Removes someone who hasn't accepted, which ends their link and frees their address.
fn remove_invited(staff: Staff, edit db: State, edit tx: Tx, id: Str) {
  members.withdraw_invitation(edit tx, id, members.as_staff(staff), database)
  db.names.remove(id)
  db.senders.remove(id)
  give_only_lab(edit db, id, none)
}
