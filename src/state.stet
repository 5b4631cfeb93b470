// What the server saves. rules.stet says how it may change, and access.stet who may see it.
part records
part lookups

import calls
import time { Date, YearMonth }
import unicode
import server/members
import server/private_rows { Private }
import server/saved_state
import server/store
import ../share/bill { Bill }
import ../share/months { month_before }
import ../share/units { CubicMeters, Factor, Liters, Money }
import ./dials { Meter, Reading }
import ./invariants
import ./lab_names
import ./ledger
import ./roles { Role }
import ./rules

pub type State {
  pub books: Books? = none,
  pub names: store.Table<Text, UserName> = store.Table(),        // by user id
  pub labs: store.Table<Text, Lab> = store.Table(),              // by id
  pub meters: store.Table<(Text, Text), Meter> = store.Table(),  // by lab and id
  pub readings: store.Table<ReadingKey, Reading> = store.Table(),
  pub fills: store.Table<FillKey, Private<Fill>> = store.Table(),
  pub run_outs: store.Table<FillKey, Private<RunOut>> = store.Table(),
  pub purchases: store.Table<(YearMonth, Text), Purchase> = store.Table(),  // by month and id
  pub terms: store.Table<YearMonth, Terms> = store.Table(),
  pub closings: store.Table<YearMonth, Closing> = store.Table(),
  pub reopenings: store.Table<(YearMonth, Text), Reopening> = store.Table(),  // by month and id

  // The id of whoever last sent each unused invitation, by the id of the one who's invited.
  // Invitations from before this table have no row.
  pub senders: store.Table<Text, Text> = store.Table(),
}

pub State is store.Tables

pub const database = saved_state.Database<State>.new()

// Users sign in with an email address that they've shown is theirs. Their session is in a cookie.
pub const store_options: saved_state.Options = saved_state.Options {
  members: members.Options {
    token_transport: :cookie,
    names: :confirmed_emails,
    // This lets a facility manager who leaves be disabled by another.
    top_role: Role.facility_manager.rank,
  },
}

pub State is saved_state.Stored {
  keeps_members = true
  keeps_jobs = true
  staff_role = Role.facility_manager.rank

  // These run after every change. Each `proved require` is also proved for every mutation.
  fn rules(before: State, after: State, edit tx: saved_state.Tx) {
    // A new table won't compile until it's listed here, as a reminder to give it a rule.
    State {
      books: _,
      names: _,
      labs: _,
      meters: _,
      readings: _,
      fills: _,
      run_outs: _,
      purchases: _,
      terms: _,
      closings: _,
      reopenings: _,
      senders: _,
    } = after

    runs_facility = tx.role >= Role.facility_manager.rank

    kept_facility = tx.keeps_rule(
      "only a facility manager changes the facility's own records",
      runs_facility or rules.leaves_facility_alone(before, after, tx.user_id),
    )
    proved require kept_facility

    kept_own_labs = tx.keeps_rule(
      "a lab manager changes only their own labs' entries",
      runs_facility or rules.changes_only_own_labs(before, after, tx.user_id),
    )
    proved require kept_own_labs

    kept_names_visibly_apart = tx.keeps_rule(
      "no lab is given a name that another has",
      lab_names.gives_no_taken_name(before, after, :ignoring_invisibles),
    )
    proved require kept_names_visibly_apart

    kept_limits = tx.keeps_rule(
      "no fill is given more months than its lab's limit",
      rules.keeps_fills_within_limits(before, after),
    )
    proved require kept_limits

    kept_closed = tx.keeps_rule(
      "nothing in a closed month changes",
      rules.leaves_closed_months_alone(before, after),
    )
    proved require kept_closed

    kept_readings = tx.keeps_rule(
      "a month can't close with a reading missing",
      rules.closes_with_every_reading(before, after),
    )
    proved require kept_readings

    kept_order = tx.keeps_rule(
      "months close in order, and reopen in reverse",
      rules.closes_in_order(before, after),
    )
    proved require kept_order

    kept_record =
      tx.keeps_rule("every reopening stays on record", rules.records_reopenings(before, after))
    proved require kept_record

    kept_bill = tx.keeps_rule(
      "a reopening keeps the bill that it takes back",
      rules.keeps_bills_taken_back(before, after),
    )
    proved require kept_bill

    tx.guard_rule(
      "an invitation doesn't outlive its sender's access",
      rules.ends_invitations_with_access(before, after, tx.members),
    )

    // The proof sets a new bill beside the rows themselves, and the guard works it out again.
    if not tx.skips_proof {
      proved require rules.new_bills_follow_ledger(before, after)
    }

    tx.guard_rule(
      "a month brings in what the one before carried on",
      rules.brings_in_what_was_carried_on(before, after),
    )

    tx.guard_rule(
      "a month closes with the bill that its entries give",
      rules.closes_with_right_bill(before, after),
    )

    // Every change keeps the invariants true.
    if not tx.skips_proof {
      proved require if invariants.hold(before) { invariants.hold(after) }
    }
  }

  // These run after every change too, and on all the rows when a new release starts.
  fn invariants(before: State, after: State, edit checks: saved_state.Checks) {
    kept_saved_names_apart = checks.keeps_rule(
      "no two labs have the same name",
      lab_names.gives_no_taken_name(before, after, :counting_invisibles),
    )
    proved require kept_saved_names_apart

    // A start begins from an empty State. Any other change is covered by the proof in `rules`.
    broken = if before.books is none { invariants.first_broken(after) } else { none }
    checks.guard_rule(
      "a meter never runs backward or skips a month",
      broken != some(:meters_in_step) and invariants.keeps_meters_in_step(before, after),
    )
    checks.guard_rule("every meter and fill has a lab", broken != some(:entries_have_labs))
    checks.guard_rule("a fill is filed under its own lab and month", broken != some(:fills_filed))
    checks.guard_rule("no entry is from before the books begin", broken != some(:entries_in_books))
    checks.guard_rule(
      "a mark is in a month that its fill would last beyond",
      broken != some(:marks_fit),
    )
  }
}
