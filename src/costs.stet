// What the facility manager enters for each month: purchases, the recycling cost and the factor.
import calls { Edit, Seen }
import time { YearMonth }
import server/backend { Now, Staff, Tx, User }
import ../share/units { Factor }
import ./access
import ./calendar
import ./ledger
import ./state { Cost, Name, Purchase, State, Terms, Volume }

pub data PurchaseDetails { supplier: Name, liters: Volume, cost: Cost }
pub data ListedPurchase { key id: Text, month: YearMonth, details: PurchaseDetails }
pub data TermsEntry { recycling_cost: Cost?, factor: Factor? }

pub data MonthCosts {
  month: YearMonth,
  currency: Text,
  purchases: List<ListedPurchase>,
  terms: TermsEntry,
  working_factor: Factor,
  may_edit: Bool,
}

// The gas from one liter at 21 °C and one atmosphere.
const standard_factor: Factor = 0.757

// A month's factor or, until that's entered, the latest one before it.
pub fn working_factor(db: State, month: YearMonth) -> Factor {
  claim result == ledger.of(db).factor(month)

  all_terms = db.terms.all().to_list()
  latest = all_terms.last_where(((key, terms)) => key <= month and terms.factor is not none)
  latest?.1.factor else standard_factor
}

export query read(user: User, db: State, now: Now, month: YearMonth) -> MonthCosts {
  access.check_shares_bill(db, user)
  calendar.check_in_books(db, now, month)
  MonthCosts {
    month,
    currency: calendar.started_books(db).currency,
    purchases: db.purchases.all().under(month).keys().map(key => listed(db, month, key.1)),
    terms: saved_terms(db, month),
    working_factor: working_factor(db, month),
    may_edit: access.runs_facility(user) and not db.is_closed(month),
  }
}

export mutation add_purchase(
  _: Staff,
  edit db: State,
  edit tx: Tx,
  month: YearMonth,
  details: PurchaseDetails,
) {
  calendar.check_open(db, tx.now, month)
  PurchaseDetails { supplier, liters, cost } = details
  db.purchases.insert((month, tx.new_id()), Purchase { supplier, liters, cost })
}

export mutation delete_purchase(_: Staff, edit db: State, edit tx: Tx, seen: Seen<ListedPurchase>) {
  ListedPurchase { id, month, .. } = seen.value
  calendar.check_open(db, tx.now, month)
  seen.check_unchanged(listed(db, month, id))
  db.purchases.remove((month, id))
}

export mutation set_terms(
  _: Staff,
  edit db: State,
  edit tx: Tx,
  month: YearMonth,
  change: Edit<TermsEntry>,
) -> TermsEntry {
  calendar.check_open(db, tx.now, month)
  entry = change.over(saved_terms(db, month))
  if entry.recycling_cost is none and entry.factor is none {
    db.terms.remove(month)
  } else {
    db.terms.put(month, Terms { recycling_cost: entry.recycling_cost, factor: entry.factor })
  }

  entry
}

fn saved_terms(db: State, month: YearMonth) -> TermsEntry {
  saved = db.terms.get(month)
  TermsEntry { recycling_cost: saved?.recycling_cost, factor: saved?.factor }
}

fn listed(db: State, month: YearMonth, id: Str) -> ListedPurchase {
  Purchase { supplier, liters, cost } = db.purchases.get((month, id))
    else fail calls.not_found("That purchase has already been deleted.")
  ListedPurchase { id, month, details: PurchaseDetails { supplier, liters, cost } }
}
