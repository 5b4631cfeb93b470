import calls { Edit }
import server/scenarios { kill, start }
import ./books { Settings }
import ./costs { TermsEntry }
import ./fills { FillDetails }
import ./helpers {
  buy, close, close_call, edit_lab, february, january, race, retire_meter, set_terms,
}
import ./institute { Institute }
import ./main { play }
import ./meters { MeterDetails }

with scenarios

const is_closed = "January 2027 is closed. A facility manager would have to reopen it first."

test "a month closes only in its turn, with every reading and figure in" {
  play(() => {
    Institute { facility, nmr, epr } = Institute()
    nmr.enter_reading(january, 1_000)
    expect close(facility, january) fails e
      and e.message == "January 2027 can't close with a reading missing."
    epr.enter_reading(january, 1_000)
    expect close(facility, january) fails e and e.message.contains("Enter the recycling cost")
    buy(facility, january, liters: 100, cost: 100)
    set_terms(facility, january, recycling_cost: 0)
    expect close(facility, january) fails e and e.message.contains("No lab used any liquid")
    nmr.add_fill(january, 10)
    expect close(facility, february) fails e and e.message == "Close January 2027 first."
    expect nmr.manager.send(close_call(facility, january)) fails e and e.kind is :forbidden
    close(facility, january)
    expect close(facility, january) fails e and e.message == "January 2027 has already been closed."
  })
}

test "nobody can change a closed month's fills or readings" {
  play(() => {
    institute = Institute()
    institute.complete_january()
    Institute { facility, nmr, .. } = institute
    nmr.add_fill(february, 50)
    close(facility, january)

    (fixed, later) = (copy nmr.logbook(january).fills[0], copy nmr.logbook(february).fills[0])
    moving_out = Edit.of(fixed.details, FillDetails { ..fixed.details, date: later.details.date })
    moving_in = Edit.of(later.details, fixed.details)
    for person in [nmr.manager, facility] {
      expect person.send(nmr.first_reading_call(january, 1_300)) fails e and e.message == is_closed
      expect person.send(Server.fills.add(nmr.id, fixed.details)) fails e and e.message == is_closed
      expect person.send(Server.fills.delete(Seen.of(fixed))) fails e and e.message == is_closed
      expect person.send(Server.fills.update(nmr.id, january, fixed.id, moving_out)) fails e
        and e.message == is_closed
      expect person.send(Server.fills.update(nmr.id, february, later.id, moving_in)) fails e
        and e.message == is_closed
    }
  })
}

test "the facility manager can't change a closed month's costs, meters or currency" {
  play(() => {
    institute = Institute()
    institute.complete_january()
    close(institute.facility, january)
    Institute { facility, nmr, .. } = institute

    entered = facility.send(Server.costs.read(january))
    purchase = entered.purchases[0]
    terms = Edit.of(entered.terms, TermsEntry { recycling_cost: 1, factor: 1 })
    expect facility.send(Server.costs.set_terms(january, terms)) fails e and e.message == is_closed
    expect facility.send(Server.costs.add_purchase(january, purchase.details)) fails e
      and e.message == is_closed
    expect facility.send(Server.costs.delete_purchase(Seen.of(purchase))) fails e
      and e.message == is_closed

    meter = copy facility.send(Server.meters.list(nmr.id))[0].details
    wound_back = Edit.of(meter, MeterDetails { ..meter, start: 900 })
    expect facility.send(Server.meters.add(nmr.id, meter)) fails e and e.message == is_closed
    expect facility.send(Server.meters.update(nmr.id, nmr.meter_id, wound_back)) fails e
      and e.message == is_closed
    retire_meter(facility, nmr, january)

    settings = facility.send(Server.books.settings())
    in_dollars = Edit.of(settings, Settings { ..settings, currency: "USD" })
    expect facility.send(Server.books.update(in_dollars)) fails e and e.message.contains("closed")
  })
}

test "a closed bill stays as it was through a lab's renaming and a restart" {
  play(() => {
    institute = Institute()
    institute.complete_january()
    Institute { facility, epr, .. } = institute
    approved = facility.send(Server.reports.one(january))
    close(facility, january)
    edit_lab(facility, epr.id, lab => lab.name = "Spin")
    kill()
    start([])
    expect epr.manager.send(Server.reports.one(january)) == Report { ..approved, stage: :closed }
  })
}

test "if a lab adds a fill as the month is closed, exactly one of them succeeds" {
  play(() => {
    institute = Institute()
    institute.complete_january()
    Institute { facility, nmr, .. } = institute
    closing = close_call(facility, january)
    adding = Server.fills.add(nmr.id, FillDetails { date: january.last_day(), liters: 50 })
    replies = race(() => facility.post_call(closing), () => nmr.manager.post_call(adding))
    expect replies.count(reply => reply.status() == 200) == 1
    after = facility.send(Server.reports.one(january))
    expect after.taken() == (if after.stage is :closed { 400 } else { 450 })
  })
}

test "a month is closed once, even if the server crashes or its disk fails" {
  play(() => {
    institute = Institute()
    institute.complete_january()
    closing = close_call(institute.facility, january)
    same_call = institute.facility.with_header("idempotency-key", "closing")
    _ = simulate(() => same_call.post_call(closing))
    same_call.send(closing)
    after = institute.facility.send(Server.reports.one(january))
    expect after.stage is :closed and after.rows[0].charge?.total() == some(3_200)
  })
}
