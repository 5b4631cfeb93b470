// Shares a month's costs among the labs.
import ../share/bill { Charge, Recovery }
import ../share/units { Money }
import ./splitting { is_share, is_split, split }

// Returns each lab's charge, in the labs' order. It's none if there are costs and no lab used any
// liquid, since there's then nothing to share them by.
pub fn share_out(costs: Charge, labs: [Recovery]) -> List<Charge>? {
  require costs.helium >= 0 and costs.recycling >= 0

  spec all_used = labs.sum(used_by)
  spec all_lost = labs.sum(lost_by)
  claim (result is none) == (all_used == 0 and (costs.helium > 0 or costs.recycling > 0))
  claim if result is some(charges) { charges.size == labs.size }

  // Every cent is charged, and just once.
  claim if result is some(charges) {
    charges.sum(charge => charge.helium.units) == costs.helium.units
      and charges.sum(charge => charge.recycling.units) == costs.recycling.units
  }

  // New helium goes by loss, or by use if nothing was lost. Recycling goes by use.
  claim if result is some(charges) {
    every i in 0..labs.size {
      if all_lost > 0 {
        is_share(charges[i].helium, costs.helium, lost_by(labs[i]), all_lost)
      } else if all_used > 0 {
        is_share(charges[i].helium, costs.helium, used_by(labs[i]), all_used)
      }
    }
  }

  claim if result is some(charges) and all_used > 0 {
    every i in 0..labs.size {
      is_share(charges[i].recycling, costs.recycling, used_by(labs[i]), all_used)
    }
  }

  // No lab is paid, none pays without having used anything, and none pays for another's loss.
  claim if result is some(charges) {
    every i in 0..labs.size {
      charges[i].helium >= 0
        and charges[i].recycling >= 0
        and (used_by(labs[i]) > 0 or (charges[i].helium == 0 and charges[i].recycling == 0))
        and (lost_by(labs[i]) > 0 or all_lost == 0 or charges[i].helium == 0)
    }
  }

  // Leftover cents go to the shares that rounding down cut the most, and in a tie to the earlier.
  claim if result is some(charges) { is_shared_out(costs, labs, charges) }

  by_use = labs.map(lab => lab.used().units)
  by_loss = labs.map(lab => lab.lost().units)
  helium = try split(costs.helium, if by_loss.sum() > 0 { by_loss } else { by_use })
  recycling = try split(costs.recycling, by_use)
  List.filled_by(labs.size, i => Charge { helium: helium[i], recycling: recycling[i] })
}

// Whether these are the labs' charges, down to the last cent.
pub spec fn is_shared_out(costs: Charge, labs: [Recovery], charges: [Charge]) -> Bool {
  (used, lost) = (labs.map(used_by), labs.map(lost_by))
  is_split(charges.map(it => it.helium), costs.helium, if lost.sum() > 0 { lost } else { used })
    and is_split(charges.map(it => it.recycling), costs.recycling, used)
}

// These two are in tenths of a liter.
pub spec fn used_by(lab: Recovery) -> Int { lab.credited.units + lost_by(lab) }

pub spec fn lost_by(lab: Recovery) -> Int {
  lab.brought_in.units + lab.taken.units - lab.credited.units - lab.carried_on.units
}
