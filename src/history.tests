import test_tabs { css }
import server/scenarios
import ./helpers { close, february, january, march }
import ./institute { Institute, Quarter }
import ./main { play }

with scenarios

test "every month is listed, for the institute and for one lab" with test_tabs {
  play(() => {
    institute = Institute()
    institute.complete_january()
    close(institute.facility, january)
    Institute { nmr, epr, .. } = institute
    nmr.add_fill(february, 200)
    nmr.enter_reading(february, 1_330)
    epr.add_fill(february, 70)

    tab = nmr.manager.open_tab("/")
    tab.click("Bills")
    expect tab.texts(css("tbody tr")) == [
      "March 2027 In progress 0.0 L – – €0.00",
      "February 2027 Waiting 270.0 L – – €0.00",
      "January 2027 Closed 400.0 L 80.0 L 80.0% €4,800.00",
    ]

    tab.click("NMR")
    tab.click("History")
    expect tab.texts(css("tbody tr")) == [
      "March 2027 In progress 0.0 L – – –",
      "February 2027 Waiting 200.0 L 40.0 L 80.0% –",
      "January 2027 Closed 300.0 L 20.0 L 93.3% €1,600.00",
    ]
    expect tab.texts(css(".legend button")) == ["NMR", "All labs"]
    expect tab.attribute(css(".series-1 path"), "d") == "M25.0,6.7L75.0,20.0"
    tab.click("January 2027")
    expect tab.value("Month") == "2027-01"
  })
}

test "a history has a Used column if some month's used is known, and isn't what was taken"
    with test_tabs {
  play(() => {
    Quarter { alpha, beta, .. } = Quarter.steady()
    alpha.enter_reading(march, none)
    expect alpha.manager.open_tab("/labs/{alpha.id}?tab=history").texts(css("tr")) == [
      "Month Status Taken Used Lost Recovery Charge",
      "April 2027 In progress 0.0 L – – – –",
      "March 2027 Waiting 0.0 L – – – –",
      "February 2027 Waiting 0.0 L 100.0 L 5.0 L 95.0% €300.00",
      "January 2027 Ready to close 300.0 L 100.0 L 5.0 L 95.0% €300.00",
    ]

    tab = beta.manager.open_tab("/labs/{beta.id}?tab=history")
    expect tab.texts(css("thead tr")) == ["Month Status Taken Lost Recovery Charge"]
    tab.click("Bills")
    expect tab.texts(css("tr")) == [
      "Month Status Taken Used Lost Recovery Costs",
      "April 2027 In progress 0.0 L – – – €0.00",
      "March 2027 Waiting 100.0 L – – – €1,200.00",
      "February 2027 Waiting 100.0 L 200.0 L 25.0 L 87.5% €1,200.00",
      "January 2027 Ready to close 400.0 L 200.0 L 25.0 L 87.5% €1,200.00",
    ]
  })
}
