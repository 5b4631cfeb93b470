// Inviting someone, and withdrawing an invitation that hasn't been used. people.stet has the
// exports that lead here.
import server/backend { Staff, Tx }
import server/members
import server/password_reset
import ./roles { Role }
import ./state { database, State, UserName }

pub data Invitation { name: UserName, email: Text, role: Role, lab_id: Text? }

// What an invitation changed for someone who already had one. `former_role` is none if their role
// is the same.
pub data Replaced { email: Text, role: Role, former_role: Role?, lost_labs: List<Text> }

pub Invitation is backend.Change {
  fn save(self, staff: Staff, edit db: State, edit tx: Tx) -> Replaced? {
    member = password_reset.invite(edit tx, @email, members.as_staff(staff), database)
    replaced = @changes_to(db, member)
    members.set_role(edit tx, member.id, @role.rank, members.as_staff(staff), database)
    db.names.put(member.id, @name)
    db.senders.put(member.id, staff.id)
    give_only_lab(edit db, member.id, @lab_id)
    replaced
  }
}

// This is none if they're new, or already have just what the invitation gives.
fn Invitation.changes_to(self, db: State, member: members.Member) -> Replaced? {
  if not db.names.has(member.id) { return none }
  was = roles.with_rank(member.role)
  lost = db.labs_of(member.id).filter(((id, _)) => id != @lab_id)
  if was == @role and lost.is_empty() { return none }
  Replaced {
    email: member.name,
    role: @role,
    former_role: if was == @role { none } else { was },
    lost_labs: lost.map(((_, lab)) => Text(lab.name)),
  }
}

// Returns the addresses that the invitations went to.
pub fn withdraw_sent_by(staff: Staff, edit db: State, edit tx: Tx, sender_id: Str) -> List<Text> {
  var addresses = List<Text>()
  for (id, sent_by) in db.senders.all().to_list() {
    invariant renames_no_lab(old db, db)

    if sent_by != sender_id { continue }
    member = tx.members.get(id) else panic("an invitation's row is removed with its account")
    addresses.push(member.name)
    withdraw(staff, edit db, edit tx, id)
  }

  addresses.sorted()
}

// Removes someone who hasn't accepted, which ends their link and frees their address.
pub fn withdraw(staff: Staff, edit db: State, edit tx: Tx, id: Str) {
  members.withdraw_invitation(edit tx, id, members.as_staff(staff), database)
  db.names.remove(id)
  db.senders.remove(id)
  take_away_labs(edit db, id)
}

fn give_only_lab(edit db: State, id: Text, given_id: Text?) {
  claim if succeeds {
    every lab_id: Text { manages(db, id, lab_id) == (given_id == lab_id) }
  }

  claim spares_others(old db, db, id)
  claim renames_no_lab(old db, db)

  // If they already have the lab, they keep their place among its managers.
  take_away_labs(edit db, id, except: given_id)
  lab_id = given_id else return
  var lab = db.lab(lab_id)
  if not lab.manager_ids.has(id) { lab.manager_ids.push(id) }
  db.labs.put(lab_id, lab)
}

fn take_away_labs(edit db: State, id: Text, except: Text? = none) {
  claim every lab_id: Text { lab_id == except or not manages(db, id, lab_id) }
  claim spares_others(old db, db, id)
  claim renames_no_lab(old db, db)

  theirs = db.labs_of(id)
  for at, (lab_id, _) in theirs {
    invariant renames_no_lab(old db, db)
    invariant every key: Text {
      if key != except and manages(db, id, key) {
        any i in at..theirs.size { theirs[i].0 == key }
      }
    }

    if lab_id == except { continue }
    _ = db.labs.update(lab_id, lab => lab.manager_ids.retain(other => other != id))
  }
}

spec fn manages(db: State, id: Text, lab_id: Text) -> Bool {
  db.labs.row(lab_id) is some(lab) and lab.manager_ids.has(id)
}

// Everyone but this person has the labs that they had.
spec fn spares_others(before: State, after: State, id: Text) -> Bool {
  every other: Text {
    every lab_id: Text {
      other == id or manages(after, other, lab_id) == manages(before, other, lab_id)
    }
  }
}

// Every mutation is proved to keep the rule in lab_names.stet. A lab's managers are in the same row
// as its name, so a loop that edits them has to tell the prover that the names stay.
spec fn renames_no_lab(before: State, after: State) -> Bool {
  every lab_id: Text {
    after.labs.row(lab_id)?.name == before.labs.row(lab_id)?.name
  }
}
