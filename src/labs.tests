import test_tabs { css, role }
import server/scenarios
import ./account { UserName }
import ./helpers { edit_lab, january, retire_meter, signed_in }
import ./institute { Institute }
import ./main { main_on_lookalike_labs, play, usual_settings }
import ./people

with scenarios

test "labs are listed by name, and no two share one" with test_tabs {
  play(() => {
    tab = signed_in("admin").open_tab("/labs")
    expect tab.is_visible("There are no labs yet.")
    for name in ["NMR", "EPR", "nmr "] {
      tab.click("Add a lab")
      tab.type("Name", name)
      tab.type("Account code", "K-{name}")
      tab.click("Save lab")
    }

    expect tab.is_visible("There's already a lab with that name.")
    tab.click("Cancel")
    expect tab.texts(css("tbody tr"))
      == ["EPR K-EPR Nobody yet Add a meter", "NMR K-NMR Nobody yet Add a meter"]
  })
}

const duplicate = "There's already a lab with that name."

test "a name that differs from another lab's only by invisible characters is refused" {
  play(() => {
    facility = signed_in("admin")
    alpha = facility.send(Server.labs.add(LabDetails { name: "Alpha" }))
    beta = facility.send(Server.labs.add(LabDetails { name: "Beta" }))
    expect facility.send(Server.labs.add(LabDetails { name: "Al\u{200b}pha" })) fails e
      and e.message == duplicate
    expect edit_lab(facility, beta, lab => lab.name = "alpha\u{2060}") fails e
      and e.message == duplicate
    expect edit_lab(facility, beta, lab => lab.name = "Al\u{ad}pha") fails e
      and e.message == duplicate

    // The last of these begins with a Greek capital.
    accepted: List<Name> = ["Alpha 2", "Älpha", "\u{391}lpha"]
    for name in accepted { _ = facility.send(Server.labs.add(LabDetails { name })) }
    edit_lab(facility, alpha, lab => lab.name = "Al\u{200b}pha")
    expect facility.send(Server.labs.list()).size == 5
  })
}

test "two such names that were already saved still open, and either lab can be edited"
    with test_tabs {
  scenarios.run(main_on_lookalike_labs, settings: usual_settings(), () => {
    facility = signed_in("admin")
    tab = facility.open_tab("/labs")
    for at, lab in facility.send(Server.labs.list()) {
      tab.click(css("tbody tr:nth-child({at + 1}) [data-tip=Edit]"))
      tab.type("Account code", "K-{lab.id}")
      tab.click("Save lab")
    }

    expect facility.send(Server.labs.list())
        .map(lab => "{lab.details.name} {lab.details.account_code}")
      == ["Alpha K-1", "Al\u{200b}pha K-2"]
    expect edit_lab(facility, "2", lab => lab.name = "Al\u{200c}pha") fails e
      and e.message == duplicate
    edit_lab(facility, "2", lab => lab.name = "Beta")
    expect edit_lab(facility, "2", lab => lab.name = "Al\u{200b}pha") fails e
      and e.message == duplicate
  })
}

test "a lab is given a second manager, and another lab is deleted" with test_tabs {
  play(() => {
    Institute { facility, epr, .. } = Institute()
    tab = facility.open_tab("/labs")
    tab.click("Edit NMR")
    tab.type(css("#managers"), "b")
    tab.click(role(:option, "bo@example.com (bo)"))
    tab.click("Save lab")
    expect tab.texts(css("tbody tr")) == ["EPR K-EPR bo 1 meter", "NMR K-NMR ann, bo 1 meter"]
    expect epr.manager.send(Server.account.me()).labs.map(lab => lab.name) == ["EPR", "NMR"]

    tab.click("Add a lab")
    tab.type("Name", "Typo")
    tab.click("Save lab")
    tab.click("Delete Typo")
    tab.click(role(:button, "Delete"))
    expect tab.texts(css("tbody tr")).size == 2

    tab.click("Delete NMR")
    tab.click(role(:button, "Delete"))
    expect tab.has_text(css("body"), "A lab that has meters or fills can't be deleted.")
  })
}

test "two people who have one name can be told apart, when a lab is given a manager"
    with test_tabs {
  play(() => {
    Institute { facility, nmr, .. } = Institute()
    _ = nmr.manager.send(Server.account.rename(Edit.of("ann", "bo")))
    tab = facility.open_tab("/labs")
    tab.click("Add a lab")
    tab.type(css("#managers"), "bo")
    offered = tab.texts(role(:option))
    expect offered.size == 2 and offered[0] != offered[1]
  })
}

// People choose their own names, so a name may pass for someone else's, or for their address.
const disguises: List<UserName> = [
  "ann",
  "bo",
  "Facility manager",
  "bo@example.com",
  "ann@example.com (ann)",
  "bo (bo@example.com)",
]

type Disguise = Int where 0 <= it < disguises.size

test "whatever people call themselves, a lab goes to the one whose address was chosen" (
  anns: Disguise,
  bos: Disguise,
  is_for_ann: Bool,
) with test_tabs {
  set_time_limit(2m)
  play(() => {
    Institute { facility, nmr, epr } = Institute()
    _ = nmr.manager.send(Server.account.rename(Edit.of("ann", disguises[anns])))
    _ = epr.manager.send(Server.account.rename(Edit.of("bo", disguises[bos])))
    address = if is_for_ann { "ann@example.com" } else { "bo@example.com" }

    tab = facility.open_tab("/labs")
    tab.click("Add a lab")
    tab.type("Name", "MRI")
    tab.type(css("#managers"), address)
    theirs = tab.texts(role(:option)).filter(label => label.starts_with(address))
    expect theirs.size == 1
    tab.click(role(:option, theirs[0]))
    tab.click("Save lab")

    managers = facility.send(Server.people.list()).filter(person => person.labs.contains("MRI"))
    expect managers.map(person => copy person.email) == [address]
  })
}

test "a retired meter isn't counted as in use" {
  play(() => {
    Institute { facility, epr, .. } = Institute()
    retire_meter(facility, epr, january)
    expect facility.send(Server.labs.list()).map(lab => lab.meter_count) == [0, 1]
  })
}
