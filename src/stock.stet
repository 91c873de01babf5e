// What's left on the shelves, and the shortages that the pickers have found there.

import ./clock
import ./lots { Lot, Selection, Shortage }
import ./scenario { Nanos, Shelf }

pub type Stock {
  pub readonly shelves: List<Shelf>,  // With the stock that's left.
  pub readonly shortage_delay: Nanos,
  pub readonly shortages: List<Shortage> = [],
  pub readonly confirmed: Size = 0,  // How many of those are official.

  pub readonly stocked: ProofOnly<List<Shelf>>,  // The shelves as they were at the start.
  pub readonly taken: ProofOnly<List<Lot>> = proof_only([]),  // All that was found on them.
}
  claim @confirmed <= @shortages.size
  // Stock only leaves a shelf when it's picked.
  claim @shelves.size == @stocked.size
  claim every shelf, left in @shelves {
    left.stock >= 0 and left.stock + Selection { shelf }.in_lots(@taken) == @stocked[shelf].stock
  }
  // An item is only short if its shelf is empty.
  claim every shortage in @shortages { @shelves.get(shortage.lot.shelf)?.stock == 0 }

pub fn Stock.new(shelves: [Shelf], shortage_delay: Nanos) -> Stock {
  proved require every shelf in shelves { shelf.stock >= 0 }

  Stock { shelves, shortage_delay, stocked: proof_only(shelves) }
}

// Takes as many of these items as their shelf has, and returns how many. The rest are short.
pub fn Stock.pick(edit self, wanted: Lot, now: Nanos) -> Int {
  found = min(wanted.quantity, @shelves[wanted.shelf].stock)
  if found > 0 {
    @shelves[wanted.shelf].stock -= found
    @taken = proof_only(@taken + [Lot { ..wanted, quantity: found }])
  }

  if found < wanted.quantity {
    lot = Lot { ..wanted, quantity: wanted.quantity - found }
    @shortages.push(Shortage { lot, official_at: clock.to_nanos(i128(now) + @shortage_delay) })
  }

  found
}

// Returns a shortage that has just become official. They all have the same delay, so they become
// official in the order that they were found.
pub fn Stock.confirm_shortage(edit self, now: Nanos) -> Shortage? {
  shortage = try @shortages.get(@confirmed)
  if shortage.official_at > now { return none }
  @confirmed += 1
  shortage
}

pub fn Stock.next_confirmation(self) -> Nanos? { @shortages.get(@confirmed)?.official_at }
