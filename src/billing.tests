import ../share/units { CubicMeters, Liters }

fn charged(helium: Money, recycling: Money) -> Charge { Charge { helium, recycling } }

test "new helium goes by loss, and recycling by use" {
  // They lose 20 L and 60 L.
  labs = [Recovery(300, 210, 0.75), Recovery(100, 30, 0.75)]
  expect share_out(charged(4_000, 800), labs) == some([charged(1_000, 600), charged(3_000, 200)])
}

test "a lab's extra gas earns it nothing, and doesn't hide another's loss" {
  labs = [Recovery(100, 150, 0.75), Recovery(100, 60, 0.75)]
  expect labs[0].returned == 200 and labs[0].credited == 100
  expect share_out(charged(900, 100), labs) == some([charged(0, 50), charged(900, 50)])
}

test "if nothing was lost, purchases are shared by use" {
  labs = [Recovery(300, 225, 0.75), Recovery(100, 500, 0.75), Recovery(0, 10, 0.75)]
  expect share_out(charged(400, 40), labs)
    == some([charged(300, 30), charged(100, 10), charged(0, 0)])
}

test "labs that tie differ by a cent at most" {
  lab = Recovery(10, 0, 0.75)
  expect share_out(charged(100, 0.02), [lab, lab, lab])
    == some([charged(33.34, 0.01), charged(33.33, 0.01), charged(33.33, 0)])
}

test "costs can't be shared if no lab used anything" {
  idle = [Recovery(0, 5, 0.75)]
  expect share_out(charged(0, 1), idle) is none and share_out(charged(1, 0), []) is none
  expect share_out(charged(0, 0), idle) == some([charged(0, 0)])
}

test "what a lab carries on is left out of its share, and what it brings in is counted" {
  steady = Recovery(100, 60, 0.75)

  // Each of these uses 100 L, and loses 5.
  lasting = each(
    Recovery(300, 71.25, 0.75, allowance: 200),
    Recovery(0, 71.25, 0.75, brought_in: 200, allowance: 100),
    Recovery(0, 71.25, 0.75, brought_in: 100),
  )
  expect share_out(charged(1_000, 200), [lasting, steady])
    == some([charged(200, 100), charged(800, 100)])
}

test "a lab carries on only what wasn't credited, and purchases then go by what it used" {
  labs = [Recovery(900, 225, 0.75, allowance: 800), Recovery(100, 75, 0.75)]
  expect labs[0].carried_on == 600 and labs[0].lost() == 0
  expect share_out(charged(400, 40), labs) == some([charged(300, 30), charged(100, 10)])
}

test "a lab that carries on all that it has pays nothing, and can't bear the costs" {
  idle = Recovery(50, 0, 0.75, brought_in: 20, allowance: 100)
  expect share_out(charged(9, 1), [idle, Recovery(1, 0, 0.75)])
    == some([charged(0, 0), charged(9, 1)])
  expect share_out(charged(9, 1), [idle]) is none
}

test "returning more gas never costs a lab more than a cent of rounding" (
  entries: List<(u8, u8)>,
  extra: u8,
  cents: u32,
) {
  var labs =
    entries.map(((taken, gas)) => Recovery(Liters(Int(taken)), CubicMeters(Int(gas)), 0.75))
  if labs.is_empty() { return }
  costs = charged(Money.units(cents), 500)
  before = share_out(costs, labs) else return
  labs[0] = Recovery(labs[0].taken, labs[0].gas + CubicMeters(Int(extra)), 0.75)
  after = share_out(costs, labs) else panic("the same liquid was taken")
  expect after[0].total() <= before[0].total() + 0.01
}
