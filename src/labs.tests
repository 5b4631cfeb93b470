import test_tabs { css }
import server/scenarios
import ./account { signed_in }
import ./main { play }

with scenarios

test "labs are listed by name, and no two share one" with test_tabs {
  play(() => {
    tab = signed_in("admin").open_tab("/labs")
    expect tab.is_visible("There are no labs yet.")
    for name in ["NMR", "EPR", "nmr "] {
      tab.click("Add a lab")
      tab.type("Name", name)
      tab.type("Account code", "K-{name}")
      tab.click("Add lab")
    }

    expect tab.is_visible("There's already a lab with that name.")
    tab.click("Cancel")
    expect tab.texts(css("tbody tr")) == ["EPR K-EPR", "NMR K-NMR"]
  })
}
