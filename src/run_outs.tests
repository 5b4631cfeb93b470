// Fills that run out early, with figures that were worked out by hand.
import calls { Edit, Seen }
import test_tabs { becomes_true, css, role }
import server/scenarios { TestClient, kill, start, wait }
import ../share/units { Money }
import ./checklist
import ./fills { FillDetails, ListedFill }
import ./helpers {
  add_meter, close, close_call, edit_lab, february, january, march, quarter, race, read_as_liquid,
  reopen, retire_meter,
}
import ./history
import ./institute { Quarter }
import ./logbook
import ./main { play }
import ./reports

with scenarios

// Alpha takes 300 L in January that last 3 months, and returns 95, 20 and 0 L.
fn quenched(first_purchase: YearMonth = january) -> Quarter {
  books = Quarter(first_purchase: first_purchase)
  books.alpha.add_fill(january, 300, months: 3)
  read_as_liquid(books.alpha, [95, 20, 0])
  books
}

// What Alpha brings in, carries on, uses, loses and pays in each month.
const unmarked: List<Text> = [
  "0.0 200.0 100.0 5.0 300.00",
  "200.0 100.0 100.0 80.0 900.00",
  "100.0 0.0 100.0 100.0 933.33",
]

const marked_in_february: List<Text> = [
  "0.0 200.0 100.0 5.0 300.00",
  "200.0 0.0 200.0 180.0 1033.33",
  "0.0 0.0 0.0 0.0 0.00",
]

const marked_in_january: List<Text> = [
  "0.0 0.0 300.0 205.0 1061.11",
  "0.0 0.0 0.0 0.0 0.00",
  "0.0 0.0 0.0 0.0 0.00",
]

fn beta_pays(books: Quarter, month: YearMonth) -> Money? {
  books.facility.send(Server.reports.one(month)).row_of(books.beta.id)?.charge?.total()
}

test "a lab loses what's left of a fill in the month when it ran out, until that's undone" {
  play(() => {
    books = quenched()
    Quarter { alpha, .. } = books
    expect books.figures() == unmarked
    alpha.mark(february)
    for _ in 0..2 {
      expect books.figures() == marked_in_february
      expect quarter.map(month => beta_pays(books, month)) == [some(900), some(166.67), some(1_200)]
      expect alpha.manager.send(Server.history.of_lab(alpha.id)).reversed()[..3].map(it => it.used)
        == [some(100), some(200), some(0)]
      expect alpha.logbook(february).lasting[0].marked_by?.name == "ann"
      kill()
      start([])
    }

    alpha.undo(february)
    books.expect_figures(unmarked)
  })
}

test "marking a fill in an earlier month moves its mark" {
  play(() => {
    books = quenched()
    Quarter { facility, alpha, .. } = books
    marking_later = alpha.mark_call(february)
    alpha.mark(february)
    undoing_later = alpha.undo_call(february)
    expect alpha.undo(january) fails e and e.message == "That fill didn't run out in January 2027."
    alpha.mark(january)
    expect alpha.logbook(february).lasting.is_empty()
    expect facility.send(Server.checklist.read(february)).warnings
      == ["Alpha returned 20.0 L more than it took. The extra earns no credit."]

    // A screen that still shows February can neither move the mark back nor undo it.
    for stale in [marking_later, undoing_later] {
      expect alpha.manager.send(stale) fails e and e.kind is :not_found
    }

    expect books.figures() == marked_in_january
    alpha.undo(january)
    expect books.figures() == unmarked
  })
}

test "a mark leaves the lab's other fills alone" {
  play(() => {
    books = Quarter()
    books.alpha.add_fill(january, 300, months: 3)
    books.alpha.add_fill(february, 150, months: 2)
    read_as_liquid(books.alpha, [95, 60, 70])
    books.alpha.mark(february)
    expect books.alpha.logbook(february).lasting.map(fill => fill.allowance) == [0, 75]
    books.expect_figures([
      "0.0 200.0 100.0 5.0 300.00",
      "200.0 75.0 275.0 215.0 1061.56",
      "75.0 0.0 75.0 5.0 285.71",
    ])
  })
}

// The facility manager edits the first of Alpha's fills in this month.
fn edit_fill(books: Quarter, month: YearMonth, change: fn(edit FillDetails)) {
  ListedFill { id, lab_id, details, .. } = copy books.alpha.logbook(month).fills[0]
  var edited = copy details
  change(edit edited)
  _ = books.facility.send(Server.fills.update(lab_id, month, id, Edit.of(details, edited)))
}

fn charges(books: Quarter) -> List<Money> {
  books.alpha_rows().map(row => row.charge?.total() else panic("every month is complete"))
}

test "a corrected fill keeps its mark, until it's made too short for it" {
  play(() => {
    books = quenched()
    books.alpha.mark(february)
    edit_fill(books, january, fill => { fill.liters = 330 })
    expect charges(books) == [533.33, 1_046.59, 0]
    expect books.alpha.logbook(february).lasting[0].marked_by?.name == "ann"

    edit_fill(books, january, fill => { (fill.liters, fill.months) = (300, 2) })
    expect charges(books) == [853.33, 986.67, 0]
    edit_fill(books, january, fill => { fill.months = 3 })
    expect books.figures() == unmarked
  })
}

test "a fill that's moved keeps its mark, unless it then begins too late or ends too soon" {
  (marked, to) = (each(february, march), each(january, february, march))
  play(() => {
    books = Quarter()
    books.alpha.add_fill(february, 300, months: 3)
    books.alpha.mark(marked)
    edit_fill(books, february, fill => { fill.date = to.last_day() })
    edit_fill(books, to, fill => { fill.date = february.last_day() })
    is_dropped = (marked, to) == (february, march) or (marked, to) == (march, january)
    expect books.alpha.logbook(marked).lasting[0].ran_out_this_month() != is_dropped
  })
}

test "a fill can't be marked in a month that it doesn't last beyond" {
  play(() => {
    books = quenched()
    Quarter { alpha, beta, .. } = books
    alpha.add_fill(march, 10, months: 3)
    refused = [(alpha, january, march), (alpha, march, february)]
      + quarter.map(month => (beta, month, month))
    for (team, filled, month) in refused {
      ListedFill { id, details, .. } = copy team.logbook(filled).fills[0]
      expect not team.logbook(month).lasting.any(fill => fill.id == id)
      made_up = LastingFill {
        id,
        details,
        months_left: 0,
        allowance: 0,
        ran_out: none,
        marked_by: none,
      }

      expect team.manager.send(Server.run_outs.mark(team.id, month, Seen.of(made_up))) fails e
        and e.message == "This lab has no such fill that lasts beyond {month_name(month)}."
    }
  })
}

test "a fill can be marked whatever the lab's limit, but not by another lab" {
  play(() => {
    books = quenched()
    Quarter { facility, alpha, beta } = books
    edit_lab(facility, alpha.id, lab => lab.fill_limit = 1)
    person = each(alpha.manager, facility)
    expect beta.manager.send(alpha.mark_call(february)) fails e and e.kind is :not_found
    person.send(alpha.mark_call(february))
    expect person.send(alpha.mark_call(february)) fails e
      and e.message == "That fill is already marked as run out."

    seen = Seen.of(alpha.logbook(february).lasting[0])
    for lab_id in [alpha.id, beta.id] {
      expect beta.manager.send(Server.run_outs.undo(lab_id, february, seen)) fails e
        and e.kind is :not_found
    }

    expect beta.manager.send(Server.logbook.read(alpha.id, february)) fails e
      and e.kind is :not_found
    expect books.figures() == marked_in_february
    person.send(alpha.undo_call(february))
    expect books.figures() == unmarked
  })
}

test "a mark is locked with the month that it names, and not with its fill's" {
  play(() => {
    books = quenched()
    Quarter { facility, alpha, .. } = books
    close(facility, january)
    alpha.mark(february)
    expect alpha.mark(january) fails e and e.message.starts_with("January 2027 is closed.")
    close(facility, february)
    expect facility.send(alpha.undo_call(february)) fails e
      and e.message.starts_with("February 2027 is closed.")
    expect books.figures() == marked_in_february

    reopen(facility, february)
    alpha.undo(february)
    expect books.figures() == unmarked
  })
}

test "a fill can't be marked in a month that hasn't begun" {
  play(() => {
    Quarter { alpha, .. } = Quarter()
    (april, may) = (YearMonth { year: 2027, month: 4 }, YearMonth { year: 2027, month: 5 })
    alpha.add_fill(april, 300, months: 3)
    early = LastingFill { ..alpha.logbook(april).lasting[0], months_left: 1, allowance: 100 }
    expect alpha.manager.send(Server.run_outs.mark(alpha.id, may, Seen.of(early))) fails e
      and e.message == "May 2027 hasn't begun yet."
  })
}

const quench_warning = "Alpha has a fill marked as run out: the 300.0 L of Jan 1, which was due to last through March 2027."

fn mark_warnings(person: TestClient, month: YearMonth) -> List<Text> {
  person.send(Server.checklist.read(month)).warnings.filter(it => it.contains("run out"))
}

test "the warnings name a mark in its own month, which still closes" with test_tabs {
  play(() => {
    books = quenched(first_purchase: february)
    Quarter { facility, alpha, beta } = books
    alpha.mark(january)
    tab = facility.open_tab("/months/2027-01")
    no_purchases = "Helium was lost, but no purchases have been entered."
    expect tab.texts(css(".alert")) == [no_purchases, quench_warning]
    expect mark_warnings(facility, february).is_empty()
      and mark_warnings(facility, march).is_empty()
    expect beta.manager.send(Server.checklist.read(january)).warnings == [no_purchases]

    alpha.undo(january)
    expect becomes_true(10s, () => tab.texts(css(".alert")) == [no_purchases])
    alpha.mark(january)
    close(facility, january)
    expect charges(books)[0] == 150 and beta_pays(books, january) == some(50)
  })
}

test "the warnings name a mark on a fill whose own month is closed" {
  play(() => {
    books = quenched(first_purchase: february)
    Quarter { facility, alpha, .. } = books
    close(facility, january)
    expect charges(books)[0] == 100 and beta_pays(books, january) == some(100)
    facility.send(alpha.mark_call(february))
    expect mark_warnings(facility, february) == [quench_warning]
    close(facility, february)
    expect charges(books)[1] == 1_033.33 and beta_pays(books, february) == some(166.67)
  })
}

test "each marked fill has a warning of its own, even if two read the same" with test_tabs {
  play(() => {
    Quarter { facility, alpha, beta } = quenched()
    alpha.add_fill(january, 300, months: 3)
    edit_lab(facility, beta.id, lab => lab.fill_limit = 12)
    long = FillDetails { date: february.last_day(), liters: 12.5, months: 12 }
    beta.manager.send(Server.fills.add(beta.id, long))
    close(facility, january)
    for team in [alpha, beta] {
      for fill in team.logbook(february).lasting {
        team.manager.send(Server.run_outs.mark(team.id, february, Seen.of(fill)))
      }
    }

    expect facility.open_tab("/months/2027-02").texts(css(".alert")) == [
      quench_warning,
      quench_warning,
      "Beta has a fill marked as run out: the 12.5 L of Feb 28, which was due to last through January 2028.",
    ]
  })
}

const lasting_rows = css(".lasting tbody tr")
const fill_rows = css("[aria-label=Fills] tbody tr")

test "the logbook lists a lasting fill, and shows when it ran out and who said so" with test_tabs {
  play(() => {
    Quarter { alpha, beta, .. } = quenched()
    tab = alpha.manager.open_tab("/labs/{alpha.id}?month=2027-02")
    expect tab.texts(lasting_rows) == ["Jan 1 300.0 L for 3 months In use Ran out"]
    tab.click("Ran out: the 300.0 L of Jan 1")
    line = "Jan 1 300.0 L for 3 months, ran out in February 2027"
    expect tab.texts(lasting_rows) == ["{line} Run out Marked by ann on Apr 1, 2027 Undo"]
    expect tab.is_focused("Undo the mark on the 300.0 L of Jan 1")
    expect tab.texts(css(".ledger > div"))[4..7] == [
      "Allowance 0.0 L Jan 1: 300.0 L ran out",
      "Carried on 0.0 L The 180.0 L not credited, up to the allowance",
      "Lost 180.0 L",
    ]

    tab.click("Previous month")
    expect tab.texts(fill_rows) == ["{line} ann"]
    expect tab.texts(lasting_rows) == ["{line} In use Ran out"]
    tab.click("Ran out: the 300.0 L of Jan 1")
    expect tab.texts(fill_rows) == ["Jan 1 300.0 L for 3 months, ran out in January 2027 ann"]
    expect tab.texts(css(".ledger dt"))[..3] == ["Taken", "Returned", "Lost"]
    tab.click("Next month")
    expect not tab.is_visible("Lasting fills")
    tab.click("Previous month")
    tab.click("Undo the mark on the 300.0 L of Jan 1")
    expect tab.texts(fill_rows) == ["Jan 1 300.0 L for 3 months ann"]
    expect not beta.manager.open_tab("/labs/{beta.id}?month=2027-01").is_visible("Lasting fills")
  })
}

test "a closed month shows its marks, and has no buttons" with test_tabs {
  play(() => {
    Quarter { facility, alpha, .. } = quenched()
    facility.send(alpha.mark_call(february))
    for month in [january, february] { close(facility, month) }
    tab = alpha.manager.open_tab("/labs/{alpha.id}?month=2027-01")
    line = "Jan 1 300.0 L for 3 months, ran out in February 2027"
    expect tab.texts(lasting_rows) == ["{line} In use"]
    tab.click("Next month")
    expect tab.texts(lasting_rows) == ["{line} Run out Marked by Facility manager on Apr 1, 2027"]
  })
}

test "a fill can be marked before its month is read, which ends the next one's wait"
    with test_tabs {
  play(() => {
    books = Quarter()
    Quarter { facility, alpha, beta } = books
    alpha.add_fill(january, 300, months: 3)
    read_as_liquid(alpha, [95])
    retire_meter(facility, alpha, february)
    add_meter(facility, alpha, march).enter_reading(march, 0)

    bill = beta.manager.open_tab("/months/2027-03")
    expect bill.texts(css(".waits")) == ["March 2027 waits for Alpha's February 2027 reading."]
    tab = alpha.manager.open_tab("/labs/{alpha.id}?month=2027-02")
    tab.click("Ran out: the 300.0 L of Jan 1")
    expect becomes_true(10s, () => bill.count(css(".waits")) == 0)
    expect bill.texts(css(".bill tbody tr"))[1]
      == "Beta 100.0 L 80.0 L 20.0 L 80.0% €1,000.00 €200.00 €1,200.00"
    expect beta_pays(books, february) is none
  })
}

test "a fill is marked once, whatever the network does" with test_tabs {
  play(() => {
    books = quenched()
    tab = books.alpha.manager.open_tab("/labs/{books.alpha.id}?month=2027-02")
    tab.set_network(each(:lost_request(1), :lost_reply(1), :repeat(5s)))
    tab.click("Ran out: the 300.0 L of Jan 1")
    wait(45s)
    expect books.figures() == marked_in_february and tab.count(role(:alert)) == 0
  })
}

test "two people who each press Ran out don't undo each other" with test_tabs {
  play(() => {
    books = quenched()
    tab = books.alpha.manager.open_tab("/labs/{books.alpha.id}?month=2027-02")
    books.facility.send(books.alpha.mark_call(february))
    expect becomes_true(10s, () => tab.has_text(lasting_rows, "Undo"))
    tab.click(css(".lasting tbody button"))
    expect tab.has_text(role(:alert), "this has changed since you opened it")
    expect books.figures() == marked_in_february
  })
}

test "a fill that's marked as its month closes is either on the bill that was seen, or refused" {
  play(() => {
    books = quenched()
    Quarter { facility, alpha, .. } = books
    closing_call = close_call(facility, january)
    marking = alpha.mark_call(january)
    replies = race(() => facility.post_call(closing_call), () => alpha.manager.post_call(marking))
    saved = replies.map(reply => reply.status() == 200)
    expect saved[0] != saved[1]
    expect books.figures() == (if saved[1] { marked_in_january } else { unmarked })
  })
}

test "of two marks that are made at once, only one is saved" {
  play(() => {
    books = quenched()
    Quarter { facility, alpha, .. } = books
    (earlier, later) = (alpha.mark_call(january), alpha.mark_call(february))
    replies = race(() => facility.post_call(earlier), () => alpha.manager.post_call(later))
    saved = replies.map(reply => reply.status() == 200)
    expect saved[0] != saved[1]
    expect books.figures() == (if saved[0] { marked_in_january } else { marked_in_february })
  })
}
