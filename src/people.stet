// What facility managers do to other people's accounts, including each other's. Nobody can change
// their own, so a facility manager is always left.
//
// invitations.stet sends and withdraws invitations. Their two exports are here, since an export's
// address comes from its file, and pages that are already open call them under people/.
//
// Nothing here sets a password or an address, since whoever can do that can sign in as anyone, and
// read what's private to them. People choose their own passwords, by a link that's mailed to them.
import fields
import server/backend { After, Staff, Tx }
import server/members
import ./account { UserName }
import ./account_mail
import ./invitations { Invitation, Replaced }
import ./roles { Role }
import ./state { database, State }

// The first facility manager comes from the settings, so that a stranger can't take over a new
// server. A new ADMIN_EMAIL adds another, in case none can sign in.
pub fn add_first_admin() {
  members.add_admin_from_env_with(
    "ADMIN_EMAIL",
    "ADMIN_PASSWORD",
    database,
    Role.facility_manager.rank,
    (draft, admin) => { draft.state.names.insert(admin.id, "Facility manager") },
  )
}

pub data Person {
  key id: Text,
  name: Text,
  email: Text,
  role: Role,
  labs: Text,
  is_invited: Bool,
  is_disabled: Bool,
  may_change: Bool,
}

pub Person is fields.Fields

export query list(staff: Staff) -> List<Person> {
  db = database.state()
  database.members().list().items.map(member => Person {
    id: member.id,
    name: account.name_of(db, member.id),
    email: member.name,
    role: roles.with_rank(member.role),
    labs: db.labs_of(member.id).map(((_, lab)) => copy lab.name).join(", "),
    is_invited: member.invited,
    is_disabled: member.disabled,
    may_change: member.id != staff.id,
  })
}

// Adds a member, and mails them a link. Until they've used it, inviting them again sends a new one,
// and replaces their role and labs.
//
// Checking the mail settings needs a port, which a transaction can't use. So this returns `After`,
// and Invitation's `save` is the transaction.
export mutation invite(
  _: Staff,
  name: UserName,
  email: Text,
  role: Role,
  lab_id: Text? = none,
) -> After<Invitation, Replaced?> {
  account_mail.check_can_send()
  After(Invitation { name, email, role, lab_id })
}

export mutation withdraw(staff: Staff, edit db: State, edit tx: Tx, id: Text) {
  invitations.withdraw(staff, edit db, edit tx, id)
}

// Returns the addresses whose invitations a demotion withdrew.
export mutation set_role(
  staff: Staff,
  edit db: State,
  edit tx: Tx,
  id: Text,
  role: Role,
) -> List<Text> {
  members.set_role(edit tx, id, role.rank, members.as_staff(staff), database)
  if role is :facility_manager {
    []
  } else {
    invitations.withdraw_sent_by(staff, edit db, edit tx, id)
  }
}

// For someone who has left. They're signed out and can't sign in, and their rows stay. Returns the
// addresses whose invitations were withdrawn.
export mutation set_disabled(
  staff: Staff,
  edit db: State,
  edit tx: Tx,
  id: Text,
  is_disabled: Bool,
) -> List<Text> {
  if is_disabled {
    members.disable(edit tx, id, members.as_staff(staff), database)
    invitations.withdraw_sent_by(staff, edit db, edit tx, id)
  } else {
    members.enable(edit tx, id, members.as_staff(staff), database)
    []
  }
}
