// Splits an amount of money by weights, to the cent. `Money.split_by_weights` gives the same
// shares, but has no claim about which of them get the leftover cents.
import ../share/units { Money }

// This is none if there's something to split, and no weight to split it by.
pub fn split(amount: Money, weights: [Int]) -> List<Money>? {
  require amount >= 0 and weights.all(weight => weight >= 0)
  claim (result is none) == (amount > 0 and weights.sum() == 0)
  claim if result is some(shares) { is_split(shares, amount, weights) }

  if amount == 0 { return List.filled(weights.size, Money(0)) }
  whole = weights.sum()
  if whole == 0 { return none }

  // Each cut is what its share lacks, counted so that `whole` is one cent.
  var shares = List<Money>(), cuts = List<Int>(), left = amount.units
  for at, weight in weights {
    invariant shares.size == at and cuts.size == at
    invariant every i in 0..at {
      cuts[i] == cut(shares[i], amount, weights[i], whole) and 0 <= cuts[i] < whole
    }

    invariant left == amount.units - shares.sum(share => share.units)
    invariant cuts.sum() == amount.units * weights[..at].sum() - (amount.units - left) * whole

    exact = i128(amount.units) * weight
    cents = Int(exact / whole)
    shares.push(Money.units(cents))
    cuts.push(Int(exact % whole))
    left -= cents
  }

  while left > 0 {
    invariant shares.size == weights.size and cuts.size == weights.size
    invariant every i in 0..weights.size {
      cuts[i] == cut(shares[i], amount, weights[i], whole) and -whole < cuts[i] < whole
    }

    invariant left >= 0 and left == amount.units - shares.sum(share => share.units)
    invariant cuts.sum() == left * whole
    invariant every up in 0..cuts.size {
      every down in 0..cuts.size {
        if cuts[up] < 0 and cuts[down] >= 0 {
          cuts[up] + whole > cuts[down] or (cuts[up] + whole == cuts[down] and up < down)
        }
      }
    }

    deepest = first_largest(cuts)
    shares[deepest] += 0.01
    cuts[deepest] -= whole
    left -= 1
  }

  shares
}

fn first_largest(cuts: [Int]) -> Int {
  require not cuts.is_empty()
  claim 0 <= result < cuts.size
  claim every i in 0..cuts.size {
    cuts[i] < cuts[result] or (cuts[i] == cuts[result] and result <= i)
  }

  var best = 0
  for at, next in cuts {
    if next > cuts[best] { best = at }
  }

  best
}

// The shares add up to the amount, each is within a cent of its exact share, and the leftover cents
// went where they should. Only one list of shares passes.
pub spec fn is_split(shares: [Money], amount: Money, weights: [Int]) -> Bool {
  rounds_fairly(shares, amount, weights)
    and shares.sum(share => share.units) == amount.units
    and every i in 0..shares.size {
      if amount == 0 {
        shares[i] == 0
      } else {
        is_share(shares[i], amount, weights[i], weights.sum())
      }
    }
}

// Whether `share` is less than a cent away from `part / whole` of `amount`.
pub spec fn is_share(share: Money, amount: Money, part: Int, whole: Int) -> Bool {
  -whole < share.units * whole - amount.units * part < whole
}

// Whether each share that was rounded up would have lost more by rounding down than any that
// wasn't, or else as much, and comes before it.
spec fn rounds_fairly(shares: [Money], amount: Money, weights: [Int]) -> Bool {
  whole = weights.sum()
  shares.size == weights.size and every up in 0..shares.size {
    every down in 0..shares.size {
      spared = cut(shares[up], amount, weights[up], whole) + whole
      lost = cut(shares[down], amount, weights[down], whole)
      if spared < whole and lost >= 0 { spared > lost or (spared == lost and up < down) }
    }
  }
}

// How far `share` is below `part / whole` of `amount`, counted so that `whole` is one cent.
spec fn cut(share: Money, amount: Money, part: Int, whole: Int) -> Int {
  amount.units * part - share.units * whole
}
