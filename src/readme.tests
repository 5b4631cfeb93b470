// Follows the example in README.md, step by step. Keep the two in step.
import test_tabs { css, open_tab, role }
import server/scenarios
import ./helpers { sign_in_by_form }
import ./main { play }

test "the README's example bills a month, with the charges that it shows"
    with scenarios, test_tabs {
  play(() => {
    tab = open_tab("/")
    tab.resize(1_280, 1_400)
    sign_in_by_form(tab, "admin", "a-password")
    tab.type("First month to bill", "2026-12")
    tab.click("Start the books")
    for name in ["NMR", "EPR"] {
      tab.click("Add a lab")
      tab.type("Name", name)
      tab.click("Save lab")
    }

    for (name, liters, reading) in [("NMR", "300", "210"), ("EPR", "100", "30")] {
      tab.click("Labs")
      tab.click(name)
      tab.click("Meters")
      tab.click("Add a meter")
      tab.type("Name", "Hall")
      tab.type(role(:field, "First month"), "December 2026")
      tab.type("Starting reading (m³)", "0")
      tab.click("Save meter")

      tab.click("Logbook")
      tab.type("Month", "December 2026")
      tab.type("Taken on", "2026-12-01")
      tab.type("Liters", liters)
      tab.click("Add fill")
      tab.type("At the end (m³)", reading)
      tab.click("Save Hall")
    }

    tab.click("Bills")
    tab.click("December 2026")
    tab.type("Supplier or invoice", "Boreal")
    tab.type("Liters", "100")
    tab.type("Cost (EUR)", "4000")
    tab.click("Add purchase")
    tab.type("Recycling cost (EUR)", "800")
    tab.type("Conversion factor", "0.75")
    tab.click("Save figures")
    tab.click("Close month")
    tab.click("Close and charge")

    expect tab.is_visible("Download CSV")
    expect tab.texts(css(".bill tr")) == [
      "Lab Taken Credited Lost Recovery New helium Recycling Total",
      "EPR 100.0 L 40.0 L 60.0 L 40.0% €3,000.00 €200.00 €3,200.00",
      "NMR 300.0 L 280.0 L 20.0 L 93.3% €1,000.00 €600.00 €1,600.00",
      "All labs 400.0 L 320.0 L 80.0 L 80.0% €4,000.00 €800.00 €4,800.00",
    ]
  })
}
