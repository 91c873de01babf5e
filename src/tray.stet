// What's in an opened bin, whether that's near or queued. It may have a great many lots, so it's
// never searched or closed up: a lot stays in its slot, and the tray is told when that lot's order
// has a cubby.

import ./heaps { is_lower }
import ./lots { Load, Lot, Selection }

pub type Tray {
  pub readonly slots: List<Lot?>,
  first: Size = 0,                            // The first slot that still has its lot.
  pub readonly reserved: Heap<Int> = Heap(),  // The slots with a lot whose order has a cubby.
}
  claim @first <= @slots.size
  claim every at in 0..@first { @slots[at] is none }
  claim @first == @slots.size or @slots[@first] is not none

pub spec fn Tray.lots(self) -> [Lot] { @slots.filter_map(slot => slot) }

pub fn Tray.new(lots: [Lot]) -> Tray {
  claim result.lots() == lots
  claim result.slots == lots.map(lot => some(lot))

  Tray { slots: lots.map(lot => some(lot)) }
}

pub fn Tray.is_empty(self) -> Bool {
  claim result == @lots().is_empty()

  @first == @slots.size
}

// Returns the lots that are left, in the order that they were picked.
pub fn Tray.contents(self) -> List<Lot> {
  claim result == @lots()

  @slots.filter_map(slot => slot)
}

// Notes that the lot in this slot, if it's still there, has a cubby to go to.
pub fn Tray.mark_reserved(edit self, at: Int) {
  if @slots[at] is not none { @reserved.push(at, is_lower) }
}

// Says whether some lot has a cubby or can get one.
pub fn Tray.can_sort(self, has_free_cubby: Bool) -> Bool {
  if has_free_cubby { not @is_empty() } else { not @reserved.is_empty() }
}

// Removes the first lot that has a cubby or can get one.
pub fn Tray.take_next(edit self, has_free_cubby: Bool) -> Lot {
  require @can_sort(has_free_cubby)
  claim every which: Selection {
    which.in_lots(@lots()) == which.in_lots((old self).lots()) - which.in_lot(result)
  }

  claim every lot in @lots() { (old self).lots().has(lot) }
  claim @slots.size == old @slots.size
  claim every at, slot in @slots {
    slot is none
      or ((old @slots)[at] == slot
        and (@reserved.items().has(at) or not (old @reserved).items().has(at)))
  }

  at = if has_free_cubby { @first } else { @reserved.peek() else panic("it can be sorted") }
  if @reserved.peek() == at { @reserved.pop(is_lower) }
  lot = @slots[at].take() else panic("a lot is only marked while it's there, and only once")
  while @first < @slots.size and @slots[@first] is none { @first += 1 }
  lot
}
