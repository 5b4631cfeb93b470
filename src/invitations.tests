// What becomes of an invitation that's withdrawn or sent again, or whose sender is no longer a
// facility manager.
import calls { ExportCall }
import test_tabs { BrowserTab, css }
import server/scenarios { TestClient, anonymous, becomes_true, checkpoint, kill, start, wait }
import ./account
import ./helpers { Team, edit_lab, id_of, invited, january, mailed_code, race, signed_in }
import ./institute { Institute, Quarter }
import ./labs { LabDetails }
import ./main { play }
import ./people
import ./roles { Role }
import ./reset
import ./state { Name }

with scenarios

// Returns the code that they were mailed.
fn invite(sender: TestClient, name: Str, role: Role = :lab_manager, lab_id: Text? = none) -> Text {
  since = checkpoint()
  _ = sender.send(Server.people.invite(name, "{name}@example.com", role, lab_id))
  mailed_code(name, since)
}

fn accept(code: Text) {
  anonymous().send(Server.reset.set_password(code, "a-password"))
}

// Returns what the sender is told, besides that the invitation is on its way.
fn invite_by_form(tab: BrowserTab, name: Str, lab: Str, role: Role = :lab_manager) -> List<Text> {
  tab.visit("/people")
  tab.click("Invite someone")
  tab.type("Their name", name)
  tab.type("Their email", "{name}@example.com")
  tab.type("Their lab", lab)
  tab.type("Their role", role.title)
  tab.click("Invite")
  expect tab.has_text(css("body"), "The invitation is on its way.")
  wait(1m)
  tab.texts(css("[data-kind]"))
}

fn managers_by_lab(staff: TestClient) -> List<Text> {
  staff.send(Server.labs.list()).map(lab => "{lab.details.name}: {lab.managers}")
}

test "an invitation gives someone a lab, until it's withdrawn" with test_tabs {
  play(() => {
    Institute { facility, .. } = Institute()
    tab = facility.open_tab("/people")
    tab.click("Invite someone")
    tab.type("Their name", "cy")
    tab.type("Their email", "cy@example.com")
    tab.type("Their lab", "NMR")
    tab.click("Invite")
    expect facility.send(Server.labs.list())[1].managers == "ann, cy"
    rows = tab.texts(css("tbody tr"))
    expect rows.size == 4
    expect rows[1].ends_with(" bo bo@example.com Lab manager EPR")
    expect rows[2].ends_with(" cy Invited cy@example.com Lab manager NMR")
    expect rows[3].ends_with(" admin@example.com Facility manager")

    tab.click("Change cy@example.com")
    tab.click("Withdraw invitation")
    expect facility.send(Server.labs.list())[1].managers == "ann"
  })
}

test "someone who is invited again has just the lab that the new invitation names" with test_tabs {
  play(() => {
    Quarter { facility, alpha, beta } = Quarter()
    (tab, since) = (facility.open_tab("/"), checkpoint())
    expect invite_by_form(tab, "d", "Alpha").is_empty()
    told = invite_by_form(tab, "d", "Beta")
    expect tab.texts(css("tbody tr"))[2].ends_with(" d Invited d@example.com Lab manager Beta")
    expect told == ["Invited d@example.com again. Labs taken away: Alpha. ×"]

    accept(mailed_code("d", since))
    intruding = Team { ..alpha, manager: signed_in("d") }
    expect Team { ..beta, manager: signed_in("d") }.logbook(january).lab_name == "Beta"
    expect intruding.logbook(january) fails e and e.message == "That isn't one of your labs."
    expect intruding.add_fill(january, 5) fails e and e.message == "That isn't one of your labs."
    expect invite(facility, "d", :lab_manager, alpha.id) fails e and e.code == "taken"
    expect managers_by_lab(facility) == ["Alpha: ann", "Beta: bo, d"]
  })
}

test "a new invitation takes away the labs given before it, and not those given after"
    with test_tabs {
  play(() => {
    Quarter { facility, beta, .. } = Quarter()
    (tab, since) = (facility.open_tab("/"), checkpoint())
    expect invite_by_form(tab, "e", "Alpha", :facility_manager).is_empty()
    edit_lab(facility, beta.id, lab => lab.manager_ids.push(id_of(facility, "e")))
    told = invite_by_form(tab, "e", "None for now")
    expect managers_by_lab(facility) == ["Alpha: ann", "Beta: bo"]
    expect told == [
      "Invited e@example.com again. Labs taken away: Alpha, Beta. Role changed from facility manager to lab manager. ×",
    ]

    edit_lab(facility, beta.id, lab => lab.manager_ids.push(id_of(facility, "e")))
    code = mailed_code("e", since)
    kill()
    start([])
    accept(code)
    expect signed_in("e").send(Server.account.me()).openable_lab_ids == [beta.id]
  })
}

test "an invitation to the same lab takes nothing away, and tells only of a new role"
    with test_tabs {
  play(() => {
    Quarter { facility, .. } = Quarter()
    tab = facility.open_tab("/")
    for _ in 0..2 { expect invite_by_form(tab, "f", "Alpha").is_empty() }
    expect invite_by_form(tab, "f", "Alpha", :facility_manager)
      == ["Invited f@example.com again. Role changed from lab manager to facility manager. ×"]
    expect managers_by_lab(facility) == ["Alpha: ann, f", "Beta: bo"]
  })
}

test "an invitation to a lab that has been deleted leaves the earlier one as it was" {
  play(() => {
    Quarter { facility, alpha, .. } = Quarter()
    code = invite(facility, "d", :lab_manager, alpha.id)
    everyone = facility.send(Server.people.list())
    expect invite(facility, "d", :facility_manager, "gone") fails e and e.kind is :not_found
    expect facility.send(Server.people.list()) == everyone
    accept(code)
  })
}

fn ending_access(id: Text, is_disabled: Bool) -> ExportCall<List<Text>> {
  if is_disabled {
    Server.people.set_disabled(id, true)
  } else {
    Server.people.set_role(id, :lab_manager)
  }
}

test "a link is refused once its sender has been disabled or demoted" {
  is_disabled = each(true, false)
  play(() => {
    (first, (second, second_id)) = (signed_in("admin"), invited("fay", :facility_manager))
    code = invite(second, "a", :facility_manager)
    expect first.send(ending_access(second_id, is_disabled)) == ["a@example.com"]
    expect accept(code) fails e and e.code == "bad-link"
  })
}

test "promoting someone doesn't count as sending their invitation" {
  is_disabled = each(true, false)
  play(() => {
    (first, (second, second_id)) = (signed_in("admin"), invited("fay", :facility_manager))
    code = invite(first, "a")
    _ = second.send(Server.people.set_role(id_of(first, "a"), :facility_manager))
    expect first.send(ending_access(second_id, is_disabled)).is_empty()
    accept(code)
    expect signed_in("a").send(Server.labs.list()).is_empty()
  })
}

test "the invitations that a leaver was the last to send are withdrawn, and named" with test_tabs {
  (leaving, returning) = each(("Disable", "Enable"), ("Make lab manager", "Make facility manager"))
  play(() => {
    (first, (second, _)) = (signed_in("admin"), invited("fay", :facility_manager))
    alpha = first.send(Server.labs.add(LabDetails { name: "Alpha" }))
    b = invite(second, "b", :lab_manager, alpha)
    a = invite(second, "a", :facility_manager)
    accept(invite(second, "c"))
    _ = invite(second, "d")
    d = invite(first, "d")
    expect first.send(Server.labs.list())[0].managers == "b"

    tab = first.open_tab("/people")
    for choice in [leaving, returning] {
      tab.click("Change fay@example.com")
      tab.click(choice)
      wait(1m)
      expect tab.texts(css("[data-kind]"))
        == ["Withdrew 2 unused invitations that they sent: a@example.com, b@example.com ×"]
      expect tab.texts(css("tbody td")).filter(cell => cell.ends_with("@example.com"))
        == ["c@example.com", "d@example.com", "admin@example.com", "fay@example.com"]
      expect first.send(Server.labs.list())[0].details.manager_ids.is_empty()
      for code in [a, b] { expect accept(code) fails e and e.code == "bad-link" }
      expect signed_in("c").send(Server.account.me()).name == "c"
    }

    // Nor can they have a link sent again, as someone who has lost theirs can.
    since = checkpoint()
    anonymous().send(Server.reset.send_link("a@example.com"))
    wait(1m)
    expect since.outgoing_calls("MAIL a@example.com").is_empty()
    accept(d)
  })
}

test "the withdrawn addresses are hidden with the screen, when the session ends" with test_tabs {
  play(() => {
    (first, (second, _)) = (signed_in("admin"), invited("fay", :facility_manager))
    _ = invite(second, "a")
    tab = first.open_tab("/people")
    tab.click("Change fay@example.com")
    tab.click("Disable")
    expect tab.is_visible(css("[data-kind]"))

    (third, _) = invited("gus", :facility_manager)
    _ = third.send(Server.people.set_disabled(id_of(third, "admin"), true))
    expect becomes_true(1m, () => tab.is_visible("Sign in"))
    expect not tab.is_visible(css("[data-kind]"))
  })
}

test "someone who invites as they're being disabled or demoted leaves no invitation behind" {
  is_disabled = each(true, false)
  play(() => {
    (first, (second, second_id)) = (signed_in("admin"), invited("fay", :facility_manager))
    inviting = Server.people.invite("a", "a@example.com", :facility_manager)
    ending = ending_access(second_id, is_disabled)
    replies = race(() => first.post_call(ending), () => second.post_call(inviting))
    expect replies[0].status() == 200 and replies[1].status() is 200 | 401 | 403
    expect replies[0].contains("a@example.com") == (replies[1].status() == 200)
    expect first.send(Server.people.list()).size == 2
  })
}

test "someone who accepts as their sender is disabled either gets in, or is named as withdrawn" {
  play(() => {
    (first, (second, second_id)) = (signed_in("admin"), invited("fay", :facility_manager))
    accepting = Server.reset.set_password(invite(second, "a"), "a-password")
    ending = Server.people.set_disabled(second_id, true)
    replies = race(() => first.post_call(ending), () => anonymous().post_call(accepting))
    is_in = replies[1].status() == 200
    expect replies[0].status() == 200 and replies[0].contains("a@example.com") != is_in
    expect first.send(Server.people.list()).size == (if is_in { 3 } else { 2 })
  })
}

test "someone who accepts as they're invited again has the lab of the invitation that stands" {
  play(() => {
    Quarter { facility, alpha, beta } = Quarter()
    accepting =
      Server.reset.set_password(invite(facility, "d", :lab_manager, alpha.id), "a-password")
    correcting = Server.people.invite("d", "d@example.com", :lab_manager, beta.id)
    replies = race(() => facility.post_call(correcting), () => anonymous().post_call(accepting))
    is_corrected = replies[0].status() == 200
    expect (replies[1].status() == 200) != is_corrected
    expect managers_by_lab(facility)
      == (if is_corrected { ["Alpha: ann", "Beta: bo, d"] } else { ["Alpha: ann, d", "Beta: bo"] })
  })
}

// With so few people, one step often undoes or builds on another.
type Pick = Int where 0 <= it <= 3
type Lab = Int where 0 <= it <= 1

// `by` picks one of those who run the facility at the time.
type Step =
  | invite(by: Pick, Pick, Role, Lab?)
  | set_manages(by: Pick, Pick, Lab, Bool)
  | accept(Pick)
  | withdraw(by: Pick, Pick)
  | set_role(by: Pick, Pick, Role)
  | set_disabled(by: Pick, Pick, Bool)
  | crash

type Steps = List<Step> where it.size <= 16

// `sender` is none once they've accepted, and `code` is the link that should let them in.
data Account {
  role: Role,
  labs: List<Lab> = [],
  is_disabled: Bool = false,
  sender: Text? = none,
  code: Text? = none,
}

// What the server should know of each person, by name.
data Roster { lab_ids: List<Text>, accounts: Map<Text, Account>, mailed: List<Text> = [] }

const names: List<Text> = ["fay", "admin", "a", "b"]
const lab_names: List<Name> = ["Alpha", "Beta"]

// Fay is a second facility manager, and has invited a third.
fn Roster.new() -> Roster {
  var roster = Roster {
    lab_ids: lab_names.map(name => signed_in("admin").send(Server.labs.add(LabDetails { name }))),
    accounts: Map(),
  }

  roster.accounts["admin"] = Account { role: :facility_manager }
  roster.take_step(:invite(0, 0, :facility_manager, 0))
  roster.take_step(:accept(0))
  roster.take_step(:invite(1, 2, :facility_manager, 0))
  roster
}

fn Roster.in_charge(self) -> List<Text> {
  @accounts.keys().filter(name => {
    @accounts.get(name)
      is some(Account { role: :facility_manager, is_disabled: false, sender: none, .. })
  })
}

fn Roster.caller(self, by: Pick) -> Text { copy @in_charge()[by % @in_charge().size] }

// The caller's client and the other's id. It's none for the caller's own account, or a missing one.
fn Roster.acting_on(self, by: Pick, at: Pick) -> (TestClient, Text)? {
  if names[at] == @caller(by) or not @accounts.has(names[at]) { return none }
  caller = signed_in(@caller(by))
  (copy caller, id_of(caller, names[at]))
}

fn Roster.take_step(edit self, step: Step) {
  match step {
    :invite(by, at, role, lab) => {
      (sender, lab_id) = (@caller(by), lab.map(it => copy @lab_ids[it]))
      if @accounts.get(names[at]) is some(known) and (known.sender is none or known.is_disabled) {
        expect invite(signed_in(sender), names[at], role, lab_id) fails e and e.code == "taken"
        return
      }

      code = invite(signed_in(sender), names[at], role, lab_id)
      @mailed.push(code)
      labs: List<Lab> = if lab is some(named) { [named] } else { [] }
      @accounts[names[at]] = Account { role, labs, sender, code }
    }
    :set_manages(by, at, lab, manages) => {
      (caller, id) = @acting_on(by, at) else return
      edit_lab(caller, @lab_ids[lab], details => {
        details.manager_ids.retain(other => other != id)
        if manages { details.manager_ids.push(id) }
      })

      @edit_account(at, account => {
        account.labs.retain(other => other != lab)
        if manages { account.labs.push(lab) }
      })
    }
    :accept(at) => {
      code = copy @accounts.get(names[at])?.code else return
      accept(code)
      @edit_account(at, account => { account = Account { role: account.role, labs: account.labs } })
    }
    :withdraw(by, at) => {
      (caller, id) = @acting_on(by, at) else return
      if @accounts.get(names[at])?.sender is none { return }
      caller.send(Server.people.withdraw(id))
      @accounts.retain((name, _) => name != names[at])
    }
    :set_role(by, at, role) => {
      (caller, id) = @acting_on(by, at) else return
      _ = caller.send(Server.people.set_role(id, role))
      @edit_account(at, account => { account.role = role })
    }
    :set_disabled(by, at, is_disabled) => {
      (caller, id) = @acting_on(by, at) else return
      _ = caller.send(Server.people.set_disabled(id, is_disabled))
      @edit_account(at, account => {
        account.is_disabled = is_disabled
        if is_disabled { account.code = none }
      })
    }
    :crash => {
      kill()
      start([])
    }
  }

  // Whatever the step was, an invitation lasts only while its sender runs the facility.
  in_charge = @in_charge()
  @accounts.retain((_, account) => account.sender.map(sender => in_charge.has(sender)) else true)
}

fn Roster.edit_account(edit self, at: Pick, change: fn(edit Account)) {
  if edit @accounts.get(names[at]) is some(account) { change(edit account) }
}

fn Roster.expect_same_people(self) {
  office = signed_in(@caller(0))
  listed = office.send(Server.people.list())
  expect listed.map(person => copy person.email).sorted()
    == @accounts.keys().map(name => "{name}@example.com").sorted()
  for person in listed {
    account = @accounts.get(person.email.cut('@').0) else panic("the addresses were the same")
    expect person.role == account.role and person.is_disabled == account.is_disabled
    expect person.is_invited == (account.sender is not none)
    expect person.labs == account.labs.sorted().map(lab => copy lab_names[lab]).join(", ")
  }

  managers = office.send(Server.labs.list()).flat_map(lab => copy lab.details.manager_ids)
  expect managers.all(id => listed.any(person => person.id == id))
}

// The roster gives each person the lab of their last invitation, and those given to them since.
test "whatever is done to whom, the server has the roster's labs, and just its links work" (
  steps: Steps,
) {
  set_time_limit(5m)
  play(() => {
    var roster = Roster()
    for step in steps {
      roster.take_step(step)
      roster.expect_same_people()
    }

    for code in roster.mailed {
      if roster.accounts.any((_, account) => account.code == code) {
        accept(code)
      } else {
        expect accept(code) fails e and e.code == "bad-link"
      }
    }
  })
}
