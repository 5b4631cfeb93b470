// Facts that follow from the definitions in ledger.stet.
import time { YearMonth }
import ../share/bill { Recovery }
import ./ledger { Ledger }
import ./state { FillKey }

// What a bill says that a lab carries on is what the next month brings in.
pub proof fn carries_on_as_shown(
  saved: Ledger,
  lab_id: Text,
  month: YearMonth,
  recovery: Recovery,
) {
  claim if saved.gives_recovery(lab_id, month, saved.factor(month), recovery) {
    saved.carries_on(lab_id, month, recovery.brought_in.units) == recovery.carried_on.units
  }
}

pub proof fn own_factor_comes_first(saved: Ledger, month: YearMonth) {
  claim if saved.terms.row(month)?.factor is some(own) { saved.factor(month) == own }
}

// A mark takes all of its fill's part out of the allowance from its month on, and changes nothing
// else, in any month or for any lab.
pub proof fn mark_removes_just_its_fill(
  unmarked: Ledger,
  marked: Ledger,
  key: FillKey,
  lab_id: Text,
  month: YearMonth,
) {
  require identical(marked.fills, unmarked.fills)
  require marked.run_outs.differs_only_at(unmarked.run_outs, key)
  require unmarked.run_outs.row(key) is none

  claim if marked.fills.row(key) is some(stored)
      and marked.ran_out_in(key) is some(ran_out)
      and key.1 <= ran_out {
    is_gone = lab_id == key.0 and ran_out <= month
    removed = if is_gone { unmarked.allowance_from((key, stored), month) } else { 0 }
    marked.allowance(lab_id, month) == unmarked.allowance(lab_id, month) - removed
  }

  so_far = marked.fills.entries().filter(((other, _)) => other.0 == lab_id and other.1 <= month)
  if so_far.find_where(((other, _)) => other == key) is some(at) {
    prove every i in 0..so_far.size { i == at or so_far[i].0 != key }
    sum_differs_at(
      so_far,
      at,
      it => marked.allowance_from(it, month),
      it => unmarked.allowance_from(it, month),
    )
  } else {
    sum_same(
      so_far,
      it => marked.allowance_from(it, month),
      it => unmarked.allowance_from(it, month),
    )
  }
}
