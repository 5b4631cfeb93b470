// Sets each bill that a reopening took back beside the one that replaced it.
import fields
import time { YearMonth }
import ../share/bill { Bill, Charge, Line }
import ../share/units { Money }
import ./account { Signature }
import ./calendar
import ./ledger { Ledger }
import ./state { IssuedBill, State }

// `correction` is none if the bill wasn't kept.
pub data Reopened { reason: Text, signed: Signature, correction: Correction? }

// `new_currency` is none until the month has closed again.
pub data Correction { old_currency: Text, new_currency: Text?, labs: List<LabTotals> }

// `former_name` is the lab's name on the old bill, if it has another on the new one.
pub data LabTotals {
  key lab_id: Text,
  name: Text,
  former_name: Text?,
  old_total: Money,
  new_total: Money?,
  difference: Money?,
}

pub LabTotals is fields.Fields

// Oldest first.
pub fn of_month(db: State, month: YearMonth) -> List<Reopened> {
  saved = db.reopenings.all().under(month).values()
  currency = calendar.started_books(db).currency
  standing = db.closings.get(month).map(closing => IssuedBill { bill: closing.bill, currency })
  List.filled_by(saved.size, i => {
    // The bill that replaced this one was taken back by the next reopening, or else still stands.
    next = if i + 1 < saved.size { saved[i + 1].taken_back } else { standing }
    Reopened {
      reason: saved[i].reason,
      signed: account.signature(db, saved[i].reopened),
      correction: saved[i].taken_back.map(kept => compare(kept, next)),
    }
  })
}

fn compare(kept: IssuedBill, next: IssuedBill?) -> Correction {
  spec new_lines = next?.bill.lines else []
  claim result.old_currency == kept.currency and result.new_currency == next?.currency

  // Each lab that's on either bill has just one line.
  claim every line in kept.bill.lines + new_lines {
    any lab in result.labs { lab.lab_id == line.lab_id }
  }

  claim every j in 0..result.labs.size {
    every i in 0..j { result.labs[i].lab_id != result.labs[j].lab_id }
  }

  claim every lab in result.labs {
    (was, now) = (total_on(kept.bill.lines, lab.lab_id), total_on(new_lines, lab.lab_id))
    lab.old_total.units == was
      and (if lab.new_total is some(total) {
        next is not none and total.units == now
      } else {
        next is none
      })
      and (lab.difference is not none) == (next?.currency == kept.currency)
      and if lab.difference is some(difference) { difference.units == now - was }
  }

  // Not a cent of the change in the month's costs is left out, or counted twice.
  claim if next is some(IssuedBill { bill, currency })
      and currency == kept.currency
      and adds_up(kept.bill)
      and adds_up(bill) {
    result.labs.sum(lab => lab.difference?.units else 0)
      == cents(bill.costs) - cents(kept.bill.costs)
  }

  paired = pair_up(kept.bill.lines, next?.bill.lines else [])
  is_comparable = next?.currency == kept.currency
  labs = paired.values().map(lab => LabTotals {
    lab_id: lab.id,
    name: lab.new_name,
    former_name: if lab.old_name != lab.new_name { lab.old_name } else { none },
    old_total: lab.old_total,
    new_total: if next is not none { lab.new_total } else { none },
    difference: if is_comparable { lab.new_total - lab.old_total } else { none },
  })

  Correction { old_currency: kept.currency, new_currency: next?.currency, labs }
}

spec fn cents(charge: Charge) -> Int { charge.helium.units + charge.recycling.units }

// This is 0 for a lab that isn't on the bill.
spec fn total_on(lines: [Line], lab_id: Text) -> Int {
  lines.sum(line => if line.lab_id == lab_id { cents(line.charge) } else { 0 })
}

spec fn adds_up(bill: Bill) -> Bool {
  bill.lines.sum(line => cents(line.charge)) == cents(bill.costs)
}

// A month only closes with a bill that its ledger gives, and a reopening keeps that bill.
pub proof fn issued_bills_add_up(saved: Ledger, month: YearMonth, bill: Bill) {
  require saved.gives(month, bill)
  claim adds_up(bill)
}

data Paired { id: Text, old_name: Text, new_name: Text, old_total: Money = 0, new_total: Money = 0 }

// Labs are matched by id, since a name can change, or pass to another lab.
fn pair_up(old_lines: [Line], new_lines: [Line]) -> Map<Text, Paired> {
  claim pairs(result, old_lines, new_lines)

  var labs = Map<Text, Paired>()
  for at, line in old_lines {
    invariant pairs(labs, old_lines[..at], [])

    labs.get_or_insert(line.lab_id, uncharged(line)).old_total += line.charge.total()
  }

  for at, line in new_lines {
    invariant pairs(labs, old_lines, new_lines[..at])

    edit lab = labs.get_or_insert(line.lab_id, uncharged(line))
    lab.new_name = line.lab_name
    lab.new_total += line.charge.total()
  }

  labs
}

spec fn pairs(labs: Map<Text, Paired>, old_lines: [Line], new_lines: [Line]) -> Bool {
  (every line in old_lines { labs.has(line.lab_id) })
    and (every line in new_lines { labs.has(line.lab_id) })
    and (every id: Text {
      if labs.get(id) is some(lab) {
        lab.id == id
          and lab.old_total.units == total_on(old_lines, id)
          and lab.new_total.units == total_on(new_lines, id)
      } else {
        total_on(old_lines, id) == 0 and total_on(new_lines, id) == 0
      }
    })
    and labs.values().sum(lab => lab.new_total.units - lab.old_total.units)
      == new_lines.sum(line => cents(line.charge)) - old_lines.sum(line => cents(line.charge))
}

fn uncharged(line: Line) -> Paired {
  Paired { id: line.lab_id, old_name: line.lab_name, new_name: line.lab_name }
}
