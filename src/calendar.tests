test "a month begins at the institute's midnight" {
  january = YearMonth { year: 2027, month: 1 }
  now = time.parse("2027-02-28T23:30:00Z") else panic("that's a time")
  var db = State {}
  for (time_zone, count) in [("Europe/Berlin", 3), ("UTC", 2)] {
    db.books = Books { first_month: january, currency: "EUR", time_zone }
    expect all_months(db, now).size == count
  }
}
