// Steps in the proof of `access.total_allowance`, which adds up an allowance a month at a time, and
// only goes back so far. They show that it comes to the ledger's sum, and define nothing of a bill.
import time { YearMonth }
import ./ledger { Ledger }

pub spec fn allowance_from_month(
  saved: Ledger,
  lab_id: Text,
  filled: YearMonth,
  month: YearMonth,
) -> Int {
  own = saved.fills.entries().filter(((key, _)) => key.0 == lab_id and key.1 == filled)
  own.sum(entry => saved.allowance_from(entry, month))
}

pub spec fn allowance_under_age(saved: Ledger, lab_id: Text, month: YearMonth, age: Int) -> Int {
  saved.fills.entries().sum(((key, stored)) => {
    if key.0 == lab_id and 0 <= key.1.months_until(month) < age {
      saved.allowance_from((key, stored), month)
    } else {
      0
    }
  })
}

pub proof fn allowance_grows_by_month(
  saved: Ledger,
  lab_id: Text,
  month: YearMonth,
  filled: YearMonth,
) {
  spec age = filled.months_until(month)

  require age >= 0

  claim allowance_under_age(saved, lab_id, month, age + 1)
    == allowance_under_age(saved, lab_id, month, age)
      + allowance_from_month(saved, lab_id, filled, month)

  filter_sum(
    saved.fills.entries(),
    ((key, _)) => key.0 == lab_id and key.1 == filled,
    entry => saved.allowance_from(entry, month),
  )
}

pub proof fn older_fills_add_nothing(saved: Ledger, lab_id: Text, month: YearMonth) {
  claim saved.allowance(lab_id, month) == allowance_under_age(saved, lab_id, month, 11)

  filter_sum(
    saved.fills.entries(),
    ((key, _)) => key.0 == lab_id and key.1 <= month,
    entry => saved.allowance_from(entry, month),
  )
}
