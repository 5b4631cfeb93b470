import calls { Seen }
import test_tabs { css }
import server/scenarios
import ./helpers { add_meter, buy, close, february, january, retire_meter, set_terms }
import ./institute { Institute, Quarter }
import ./main { play }
import ./fills

with scenarios

test "a month's screen shows each lab's figures, and their totals" with test_tabs {
  play(() => {
    institute = Institute()
    institute.complete_january()
    tab = institute.epr.manager.open_tab("/months/2027-01")
    expect tab.texts(css(".bill tbody tr")) == [
      "EPR 100.0 L 40.0 L 60.0 L 40.0% €3,000.00 €200.00 €3,200.00",
      "NMR 300.0 L 280.0 L 20.0 L 93.3% €1,000.00 €600.00 €1,600.00",
      "All labs 400.0 L 320.0 L 80.0 L 80.0% €4,000.00 €800.00 €4,800.00",
    ]
    expect tab.texts(css(".stats > div")) == [
      "Liquid taken 400.0 L by 2 labs",
      "Recovered 80.0% 320.0 L credited",
      "Lost 80.0 L 100.0 L bought",
      "To share €4,800.00 New helium and recycling",
    ]
    expect tab.texts(css(".basis"))
      == ["New helium comes to €50.00/L lost. Recycling comes to €2.00/L taken."]
    expect tab.texts(css(".bill a")) == ["EPR"] and tab.is_visible("Ready to close")

    // The figures are under their headings.
    heading = tab.bounding_box(css(".bill thead th:last-child"))
    expect tab.bounding_box(css(".totals > :last-child")).x == heading.x
  })
}

test "a capped credit is flagged, and with no loss the purchases go by use" with test_tabs {
  play(() => {
    institute = Institute()
    institute.complete_january()
    institute.nmr.enter_reading(january, 1_225)
    institute.epr.enter_reading(january, 1_150)
    tab = institute.facility.open_tab("/months/2027-01")
    expect tab.texts(css(".bill tbody tr"))[..2] == [
      "EPR 100.0 L Capped 100.0 L 0.0 L 100.0% €1,000.00 €200.00 €1,200.00",
      "NMR 300.0 L 300.0 L 0.0 L 100.0% €3,000.00 €600.00 €3,600.00",
    ]
    expect tab.has_text(css(".basis"), "Nothing was lost")
  })
}

test "nobody is shown a charge while a reading is missing" with test_tabs {
  play(() => {
    institute = Institute()
    institute.complete_january()
    institute.epr.enter_reading(january, none)
    tab = institute.facility.open_tab("/months/2027-01")
    expect tab.texts(css(".bill tbody tr")) == [
      "EPR 100.0 L – – – – – –",
      "NMR 300.0 L 280.0 L 20.0 L 93.3% – – –",
      "All labs 400.0 L – – – €4,000.00 €800.00 €4,800.00",
    ]
  })
}

test "when a meter is replaced both count, and later only the new one is asked for" {
  play(() => {
    institute = Institute()
    institute.complete_january()
    Institute { facility, nmr, epr } = institute
    for team in [nmr, epr] { retire_meter(facility, team, january) }
    refitted = add_meter(facility, nmr, january, start: 5)
    expect facility.send(Server.reports.one(january)).rows[1].recovery is none
    refitted.enter_reading(january, 12.5)
    expect facility.send(Server.reports.one(january)).rows[1].recovery?.credited == some(290)

    // EPR has no meter now, so it's only listed once it takes something, and then loses it all.
    refitted.enter_reading(february, 87.5)
    expect facility.send(Server.reports.one(february)).rows.map(row => row.recovery?.returned)
      == [some(100)]
    epr.add_fill(february, 30)
    expect facility.send(Server.reports.one(february)).lost() == some(30)
  })
}

test "only a closed month can be downloaded" with test_tabs {
  play(() => {
    institute = Institute()
    institute.complete_january()
    tab = institute.facility.open_tab("/months/2027-01")
    expect not tab.is_visible("Download CSV")
    close(institute.facility, january)
    tab.reload()
    tab.click("Download CSV")
    file = copy tab.downloads()[0]
    expect file.name == "helium-2027-01.csv"
    expect file.text().replace(`"`, "").lines()[1..] == [
      "2027-01,EPR,K-EPR,100.0,30.00,40.0,60.0,3000.00,200.00,3200.00,EUR,0.0,0.0,100.0",
      "2027-01,NMR,K-NMR,300.0,210.00,280.0,20.0,1000.00,600.00,1600.00,EUR,0.0,0.0,300.0",
    ]
  })
}

test "a complete month isn't ready until the one before it is closed" {
  play(() => {
    institute = Institute()
    institute.complete_january()
    for team in [institute.nmr, institute.epr] { team.enter_reading(february, 1_300) }
    buy(institute.facility, february, liters: 100, cost: 0)
    set_terms(institute.facility, february, recycling_cost: 0)
    expect institute.facility.send(Server.reports.one(february)).stage is :waiting
    close(institute.facility, january)
    expect institute.facility.send(Server.reports.one(february)).stage is :ready
  })
}

test "a bill shows what's brought in, carried on and used, to every lab" with test_tabs {
  play(() => {
    books = Quarter.steady()
    for month in [january, february] { close(books.facility, month) }
    tab = books.beta.manager.open_tab("/months/2027-02")
    expect tab.texts(css(".bill tr")) == [
      "Lab Brought in Taken Credited Carried on Lost",
      "Alpha 200.0 L 0.0 L 95.0 L 100.0 L 5.0 L",
      "Beta 0.0 L 100.0 L 80.0 L 0.0 L 20.0 L",
      "All labs 200.0 L 100.0 L 175.0 L 100.0 L 25.0 L",
      "Lab Used Recovery New helium Recycling Total",
      "Alpha 100.0 L 95.0% €200.00 €100.00 €300.00",
      "Beta 100.0 L 80.0% €800.00 €100.00 €900.00",
      "All labs 200.0 L 87.5% €1,000.00 €200.00 €1,200.00",
    ]
    expect tab.texts(css(".stats > div"))[..3] == [
      "Liquid taken 100.0 L by 1 lab",
      "Recovered 87.5% 175.0 L credited",
      "Lost 25.0 L 30.0 L bought",
    ]
    expect tab.texts(css(".basis"))
      == ["New helium comes to €40.00/L lost. Recycling comes to €1.00/L used."]

    tab.click("Download CSV")
    lines = tab.downloads()[0].text().replace(`"`, "").lines()
    expect lines[0].ends_with("Total,Currency,Brought in (L),Carried on (L),Used (L)")
    expect lines[1]
      == "2027-02,Alpha,K-Alpha,0.0,71.25,95.0,5.0,200.00,100.00,300.00,EUR,200.0,100.0,100.0"

    // January only carries on, March only brings in, and April does neither.
    tab.click("Previous month")
    for _ in 0..3 {
      expect tab.count(css(".bill th", text: "Carried on")) == 1
      tab.click("Next month")
    }

    expect tab.texts(css(".bill thead tr"))
      == ["Lab Taken Credited Lost Recovery New helium Recycling Total"]
  })
}

test "a month that waits says for which lab and month, until the reading is in" with test_tabs {
  play(() => {
    books = Quarter.unread(3)
    tab = books.beta.manager.open_tab("/months/2027-02")
    expect tab.texts(css(".waits")) == ["February 2027 waits for Alpha's January 2027 reading."]
    expect tab.texts(css(".bill tbody tr")) == [
      "Alpha – 0.0 L – – –",
      "Beta 0.0 L 100.0 L 80.0 L 0.0 L 20.0 L",
      "All labs – 100.0 L – – –",
      "Alpha – – – – –",
      "Beta 100.0 L 80.0% – – –",
      "All labs – – €1,000.00 €200.00 €1,200.00",
    ]

    books.alpha.enter_reading(january, 1_071.25)
    expect scenarios.becomes_true(15s, () => tab.count(css(".waits")) == 0)
    expect tab.texts(css(".bill tbody tr"))[3] == "Alpha 100.0 L 95.0% €200.00 €100.00 €300.00"
  })
}

test "a month in which nothing was taken is still billed, by what was brought in" with test_tabs {
  play(() => {
    Quarter { facility, beta, .. } = Quarter.steady()
    facility.send(Server.fills.delete(Seen.of(beta.logbook(february).fills[0])))
    tab = facility.open_tab("/months/2027-02")
    expect tab.texts(css(".basis"))
      == ["New helium comes to €200.00/L lost. Recycling comes to €2.00/L used."]
    for month in [january, february] { close(facility, month) }
    expect facility.send(Server.reports.one(february)).rows.map(row => row.charge?.total())
      == [some(1_200), some(0)]
  })
}

test "the totals of a bill that carries something aren't cut off" with test_tabs {
  play(() => {
    tab = Quarter.steady().facility.open_tab("/months/2027-02")
    for width in [1_280, 1_000] {
      tab.resize(width, 1_400)
      (total, card) =
        (tab.bounding_box(css(".totals strong")), tab.bounding_box(css(".card:has(.bill)")))
      expect total.x + total.width <= card.x + card.width
    }
  })
}
