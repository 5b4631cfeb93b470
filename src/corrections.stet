// Sets each bill that a reopening took back beside the one that replaced it.
import fields
import time { YearMonth }
import ../share/bill { Line }
import ../share/units { Money }
import ./account { Signature }
import ./calendar
import ./state { IssuedBill, State }

// `correction` is none if the bill wasn't kept.
pub data Reopened { reason: Text, signed: Signature, correction: Correction? }

// `new_currency` is none until the month has closed again.
pub data Correction { old_currency: Text, new_currency: Text?, labs: List<LabTotals> }

// `former_name` is the lab's name on the old bill, if it has another on the new one.
pub data LabTotals {
  key lab_id: Text,
  name: Text,
  former_name: Text?,
  old_total: Money,
  new_total: Money?,
  difference: Money?,
}

pub LabTotals is fields.Fields

// Oldest first.
pub fn of_month(db: State, month: YearMonth) -> List<Reopened> {
  saved = db.reopenings.all().under(month).values()
  currency = calendar.started_books(db).currency
  standing = db.closings.get(month).map(closing => IssuedBill { bill: closing.bill, currency })
  List.filled_by(saved.size, i => {
    // The bill that replaced this one was taken back by the next reopening, or else still stands.
    next = if i + 1 < saved.size { saved[i + 1].taken_back } else { standing }
    Reopened {
      reason: saved[i].reason,
      signed: account.signature(db, saved[i].reopened),
      correction: saved[i].taken_back.map(kept => compare(kept, next)),
    }
  })
}

fn compare(kept: IssuedBill, next: IssuedBill?) -> Correction {
  paired = pair_up(kept.bill.lines, next?.bill.lines else [])
  is_comparable = next?.currency == kept.currency
  labs = paired.values().map(lab => LabTotals {
    lab_id: lab.id,
    name: lab.new_name,
    former_name: if lab.old_name != lab.new_name { lab.old_name } else { none },
    old_total: lab.old_total,
    new_total: if next is not none { lab.new_total } else { none },
    difference: if is_comparable { lab.new_total - lab.old_total } else { none },
  })

  Correction { old_currency: kept.currency, new_currency: next?.currency, labs }
}

data Paired { id: Text, old_name: Text, new_name: Text, old_total: Money = 0, new_total: Money = 0 }

// Labs are matched by id, since a name can change, or pass to another lab.
fn pair_up(old_lines: [Line], new_lines: [Line]) -> Map<Text, Paired> {
  var labs = Map<Text, Paired>()
  for line in old_lines {
    labs.get_or_insert(line.lab_id, uncharged(line)).old_total += line.charge.total()
  }

  for line in new_lines {
    edit lab = labs.get_or_insert(line.lab_id, uncharged(line))
    lab.new_name = line.lab_name
    lab.new_total += line.charge.total()
  }

  labs
}

fn uncharged(line: Line) -> Paired {
  Paired { id: line.lab_id, old_name: line.lab_name, new_name: line.lab_name }
}
