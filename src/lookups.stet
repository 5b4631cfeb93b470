// Questions about the saved rows. Where a rule and the code that keeps it both ask the same one,
// only a claim here would notice a slip in the answer.
part of state

pub fn State.lab(self, id: Str) -> Lab {
  @labs.get(id) else fail calls.not_found("There's no such lab. It may have been deleted.")
}

pub fn State.labs_by_name(self) -> List<(Text, Lab)> {
  claim is_permutation(result, @labs.entries())
  claim every j in 0..result.size {
    every i in 0..j {
      unicode.name_key(result[i].1.name) <= unicode.name_key(result[j].1.name)
    }
  }

  @labs.all().to_list().sorted_by(((_, lab)) => unicode.name_key(lab.name))
}

// The labs that this person manages, with their ids.
pub fn State.labs_of(self, user_id: Str) -> List<(Text, Lab)> {
  @labs_by_name().filter(((_, lab)) => lab.manager_ids.has(user_id))
}

pub fn State.meter(self, lab_id: Str, id: Str) -> Meter {
  @meters.get((lab_id, id)) else fail calls.not_found("That meter has been deleted.")
}

pub fn State.meters_of(self, lab_id: Str) -> List<((Text, Text), Meter)> {
  spec own = @meters.entries().filter(((key, _)) => key.0 == lab_id)
  claim identical(result, own)

  found = @meters.all().under(lab_id).to_list()
  proof same_members_sorted(found, own, (a, b) => a.0 < b.0)
  found
}

pub fn State.meters_in_use(self, lab_id: Str, month: YearMonth) -> List<((Text, Text), Meter)> {
  claim identical(result, ledger.of(self).meters_in_use(lab_id, month))

  @meters_of(lab_id).filter(((_, meter)) => meter.is_in_use(month))
}

pub fn State.fills_of(self, lab_id: Str, month: YearMonth) -> List<(FillKey, Private<Fill>)> {
  spec own = @fills.entries().filter(((key, _)) => key.0 == lab_id and key.1 == month)
  claim identical(result, own)

  found = @fills.all().under((lab_id, month)).to_list()
  prove every (key, row) in found {
    key.0 == lab_id and key.1 == month and identical(@fills.row(key), some(row))
  }

  prove every x in found {
    any y in @fills.entries() { identical(x, y) }
  }

  prove every x in found {
    any y in own { identical(x, y) }
  }

  prove every x in own {
    any y in found { identical(x, y) }
  }

  proof same_members_sorted(found, own, (a, b) => a.0 < b.0)
  found
}

pub fn State.purchases_in(self, month: YearMonth) -> List<((YearMonth, Text), Purchase)> {
  spec own = @purchases.entries().filter(((key, _)) => key.0 == month)
  claim identical(result, own)

  found = @purchases.all().under(month).to_list()
  prove every (key, row) in found { key.0 == month and identical(@purchases.row(key), some(row)) }
  prove every x in found {
    any y in @purchases.entries() { identical(x, y) }
  }

  prove every x in found {
    any y in own { identical(x, y) }
  }

  prove every x in own {
    any y in found { identical(x, y) }
  }

  proof same_members_sorted(found, own, (a, b) => a.0 < b.0)
  found
}

// The lab and the id of each meter that still needs its reading for this month.
pub fn State.unread_meters(self, month: YearMonth) -> List<(Text, Text)> {
  claim result.is_empty() == every key: (Text, Text) {
    if @meters.row(key) is some(meter) and meter.is_in_use(month) {
      @readings.row((key.0, key.1, month)) is not none
    }
  }

  unread = @meters.all().to_list().filter(((key, meter)) => {
    meter.is_in_use(month) and not @readings.has((key.0, key.1, month))
  })

  unread.map(((key, _)) => copy key)
}

pub fn State.has_terms(self, month: YearMonth) -> Bool {
  @terms.get(month) is some(entered)
    and entered.recycling_cost is not none
    and entered.factor is not none
}

pub fn State.is_closed(self, month: YearMonth) -> Bool {
  claim result == (@closings.row(month) is not none)

  @closings.has(month)
}

// Whether no month before this one is still open.
pub fn State.follows_closed_months(self, month: YearMonth) -> Bool {
  claim result
    == (@books?.first_month == month
      or (month.plus_months(-1) is some(earlier) and @closings.row(earlier) is not none))

  month == @books?.first_month or @is_closed(month_before(month))
}

// The first closed month that would differ if a meter were added, edited or removed in this way.
pub fn State.closed_month_upset_by(self, was: Meter?, now: Meter?) -> YearMonth? {
  claim if result is some(month) { @is_closed(month) and not counts_alike(was, now, month) }
  claim if result is none {
    every month: YearMonth {
      if @closings.row(month) is not none { counts_alike(was, now, month) }
    }
  }

  @closings.all().keys().first_where(month => {
    is_first = was?.first_month == month or now?.first_month == month
    (was?.is_in_use(month) else false) != (now?.is_in_use(month) else false)
      or (is_first and not dials.begin_alike(was, now))
  })
}

// A month needs a reading of both meters or of neither, and starts from the same figure.
spec fn counts_alike(was: Meter?, now: Meter?, month: YearMonth) -> Bool {
  (was?.is_in_use(month) == true) == (now?.is_in_use(month) == true)
    and was?.own_start_in(month) == now?.own_start_in(month)
}
