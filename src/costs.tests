import test_tabs { css, role }
import server/scenarios
import ./helpers { buy, february, invited, january, march, set_terms }
import ./institute { Institute }
import ./main { play }

with scenarios

test "the facility manager enters a month's costs, and a lab manager reads them" with test_tabs {
  play(() => {
    Institute { facility, nmr, .. } = Institute()
    tab = facility.open_tab("/months/2027-01")
    for (supplier, liters, cost) in [
      ("Boreal", "100", "3450"), ("Typo", "1", "9"), ("Polar", "30", "1000.50"),
    ] {
      tab.type("Supplier or invoice", supplier)
      tab.type("Liters", liters)
      tab.type("Cost (EUR)", cost)
      tab.click("Add purchase")
    }

    tab.click("Delete the purchase from Typo")
    tab.click(role(:button, "Delete"))
    tab.type("Recycling cost (EUR)", "800")
    tab.type("Conversion factor", "757")
    tab.click("Save figures")
    expect tab.has_text(css(".field-error"), "between 0.5 and 1.2")
    tab.type("Conversion factor", "0.75")
    tab.click("Save figures")

    lab_tab = nmr.manager.open_tab("/months/2027-01")
    expect lab_tab.texts(css(".purchases li"))
      == ["Boreal 100.0 L at €34.50/L €3,450.00", "Polar 30.0 L at €33.35/L €1,000.50"]
    expect lab_tab.texts(css(".sum")) == ["€4,450.50"]
    expect lab_tab.texts(css(".ledger dd")) == ["€800.00", "0.75 m³/L"]
    expect not lab_tab.is_visible("Add purchase") and not lab_tab.is_visible("Save figures")

    // The next month's form suggests the same factor, and saves it untouched.
    tab.visit("/months/2027-02")
    tab.click("Save figures")
    expect facility.send(Server.costs.read(february)).terms.factor == some(0.75)
  })
}

test "a lab manager can't change costs, and someone with no lab can't see them" {
  play(() => {
    institute = Institute()
    buy(institute.facility, january, liters: 100, cost: 4_000)
    set_terms(institute.facility, january, recycling_cost: 800)
    ann = institute.nmr.manager
    entered = ann.send(Server.costs.read(january))
    cheaper = Edit.of(entered.terms, TermsEntry { recycling_cost: 0, factor: 0.5 })
    purchase = entered.purchases[0]
    expect ann.send(Server.costs.set_terms(january, cheaper)) fails e and e.kind is :forbidden
    expect ann.send(Server.costs.add_purchase(january, purchase.details)) fails e
      and e.kind is :forbidden
    expect ann.send(Server.costs.delete_purchase(Seen.of(purchase))) fails e
      and e.kind is :forbidden
    expect invited("cy").0.send(Server.costs.read(january)) fails e and e.kind is :forbidden
  })
}

test "a month with no factor yet uses the latest one before it" {
  var db = State {}
  db.terms.put(february, Terms { recycling_cost: none, factor: 0.7 })
  db.terms.put(march, Terms { recycling_cost: none, factor: 0.8 })
  expect working_factor(db, january) == 0.757
  expect working_factor(db, february) == 0.7
  expect working_factor(db, YearMonth { year: 2028, month: 1 }) == 0.8
}
