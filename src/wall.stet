// The cubbies, and what each order still needs. Only this module can put an item in a cubby or pack
// an order, so the rules about those are stated here.

import ./clock { is_by }
import ./lots { Lot, Selection, Shortage }
import ./scenario { Nanos }

pub data Cubby { order: Int? = none, lots: List<Lot> = [] }

// An order's use of a cubby, which lasts until it's packed.
pub data Stay { cubby: Int, since: Nanos }

pub data Progress {
  wanted: Int,
  present: Int = 0,
  short: Int = 0,  // This only counts the items that are officially short.
  stay: Stay? = none,
  complete_at: Nanos? = none,  // When the last item arrived or became officially short.
  packed_at: Nanos? = none,
}

pub fn Progress.missing(self) -> Int { @wanted - @present - @short }

pub fn Progress.is_finished(self) -> Bool { @packed_at is not none or @short == @wanted }

pub type Wall {
  pub readonly capacity: Int,
  pub readonly orders: List<Progress>,

  // A cubby is added when it's first used, so a planner can ask for a wall that never fills.
  pub readonly cubbies: List<Cubby> = [],
  vacated: List<Int> = [],

  // The orders that have had a cubby, in the order that they got it.
  pub readonly seated: List<Int> = [],

  // The complete orders that no packer has started on, oldest first.
  pub readonly ready: Deque<Int> = Deque(),
  pub readonly being_packed: Set<Int> = Set(),

  // How many orders were packed, or had nothing to pack.
  pub readonly finished: Int = 0,

  // When an item was last put in, or an order packed.
  pub readonly last_worked_at: Nanos = 0,

  // When the wall was last told the time. Callers have to prove that time never goes back.
  pub readonly time: ProofOnly<Nanos> = proof_only(0),

  // All that was ever put in a cubby, and all that was declared short.
  pub readonly sorted: ProofOnly<List<Lot>> = proof_only([]),
  pub readonly written_off: ProofOnly<List<Shortage>> = proof_only([]),
}
  // A cubby holds items for only one order.
  claim every cubby in @cubbies {
    every lot in cubby.lots { cubby.order == lot.order }
  }
  // An order has its cubby to itself until it's packed, and all that counts as present is in there.
  claim every order, progress in @orders {
    if progress.stay is some(stay) and progress.packed_at is none {
      0 <= stay.cubby < @cubbies.size
        and @cubbies[stay.cubby].order == order
        and @cubbies[stay.cubby].lots.sum(lot => lot.quantity) == progress.present
    }
  }
  claim every progress in @orders {
    if progress.stay is none { progress.present == 0 and progress.packed_at is none }
  }
  // No cubby is kept for an order that has been packed, or that has another.
  claim every number, cubby in @cubbies {
    if cubby.order is some(order) {
      0 <= order < @orders.size
        and @orders[order].stay?.cubby == number
        and @orders[order].packed_at is none
    }
  }
  // An order only goes to a packer once every item is present or officially short.
  claim every order in @ready { 0 <= order < @orders.size and is_complete(@orders[order]) }
  claim every order in @being_packed { 0 <= order < @orders.size and is_complete(@orders[order]) }
  claim every progress in @orders {
    if progress.packed_at is not none { is_complete(progress) }
  }
  // A complete order is never overlooked.
  claim every order, progress in @orders {
    if needs_packing(progress) { @ready.has(order) or @being_packed.has(order) }
  }
  // The cubbies that are offered to new orders are exactly the unused ones.
  claim every cubby in @vacated { 0 <= cubby < @cubbies.size and @cubbies[cubby].order is none }
  claim every number, cubby in @cubbies {
    if cubby.order is none { @vacated.count_of(number) == 1 }
  }
  // Two orders never have the same cubby at the same time.
  claim every a, first in @orders {
    every b, second in @orders {
      a == b or take_turns(first.stay, first.packed_at, second.stay, second.packed_at)
    }
  }
  // A stay is in one of the wall's cubbies, and neither begins nor ends in the future.
  claim @cubbies.size <= max(@capacity, 0)
  claim every progress in @orders {
    if progress.stay is some(stay) {
      0 <= stay.cubby < @cubbies.size and stay.since <= (progress.packed_at else @time) <= @time
    }
  }
  // An order is complete after it gets its cubby, and before it's packed.
  claim every progress in @orders {
    if progress.complete_at is some(at) {
      is_complete(progress)
        and at <= (progress.packed_at else @time) <= @time
        and (progress.present == 0 or is_by(progress.stay?.since, at))
    } else {
      not is_complete(progress)
    }
  }
  // The count that the limit on open orders goes by is right.
  claim @finished == @orders.count(progress => progress.is_finished())
  // No order counts as finished at the start, or as both packed and entirely short.
  claim every progress in @orders { progress.wanted >= 1 }
  claim every order in @ready { @orders[order].present > 0 }
  claim every order in @being_packed { @orders[order].present > 0 }
  // The counts stand for real items, and a cubby has the very ones that were sorted for its order.
  claim every order, progress in @orders {
    progress.present == Selection { order }.in_lots(@sorted)
      and progress.short == Selection { order }.in_shortages(@written_off)
  }
  claim every cubby in @cubbies {
    if cubby.order is some(order) { cubby.lots == @sorted.filter(lot => lot.order == order) }
  }
  // No order is complete before its shortages are official.
  claim every shortage in @written_off {
    0 <= shortage.lot.order < @orders.size
      and shortage.official_at <= (@orders[shortage.lot.order].complete_at else @time)
  }
  // Just the orders that have had a cubby are listed as seated.
  claim every order: Int { (@orders.get(order)?.stay is not none) == @seated.has(order) }
  // A finished order never reopens.
  claim every method { @finished >= old @finished }
  // A cubby or a time, once it's recorded, is never rewritten.
  claim every method {
    every order, was in old @orders {
      @orders.get(order) is some(progress)
        and (was.stay is none or progress.stay == was.stay)
        and (was.complete_at is none or progress.complete_at == was.complete_at)
        and (was.packed_at is none or progress.packed_at == was.packed_at)
    }
  }
  // What the customers ordered never changes.
  claim every method { wanted_items(self) == wanted_items(old self) }

// Says that if two stays are in one cubby, one of them had ended when the other began.
pub spec fn take_turns(a: Stay?, a_ends_at: Nanos?, b: Stay?, b_ends_at: Nanos?) -> Bool {
  first = a else return true
  second = b else return true
  first.cubby != second.cubby or is_by(a_ends_at, second.since) or is_by(b_ends_at, first.since)
}

pub spec fn is_complete(progress: Progress) -> Bool {
  progress.present + progress.short == progress.wanted
}

pub spec fn needs_packing(progress: Progress) -> Bool {
  is_complete(progress) and progress.present > 0 and progress.packed_at is none
}

// Says that every cubby is taken by some other order.
pub spec fn Wall.shuts_out(self, order: Int) -> Bool {
  @cubbies.size >= @capacity
    and every cubby in @cubbies { cubby.order is some(other) and other != order }
}

// Says that one of these lots is for an order that has had a cubby.
pub spec fn Wall.awaits(self, lots: [Lot]) -> Bool {
  any lot in lots { @orders.get(lot.order)?.stay is not none }
}

pub spec fn wanted_items(wall: Wall) -> [Int] { wall.orders.map(progress => progress.wanted) }

// `wanted` has the number of items in each order.
pub fn Wall.new(capacity: Int, wanted: [Int]) -> Wall {
  proved require every items in wanted { items >= 1 }

  Wall { capacity, orders: wanted.map(items => Progress { wanted: items }) }
}

pub fn Wall.has_free_cubby(self) -> Bool { not @vacated.is_empty() or @cubbies.size < @capacity }

// An order that's still missing items hasn't been packed, so it still has that cubby.
pub fn Wall.has_had_cubby(self, order: Int) -> Bool { @orders[order].stay is not none }

// Says whether an item that this order is missing has somewhere to go.
pub fn Wall.accepts(self, order: Int) -> Bool { @has_free_cubby() or @has_had_cubby(order) }

// Gives the order a cubby, unless it has one. A sorter does this on reaching for an item, so that
// two sorters never head for the last cubby.
pub fn Wall.reserve(edit self, order: Int, now: Nanos) {
  require @accepts(order)
  proved require @time <= now
  claim (old @orders)[order].stay is not none or @orders[order].stay?.since == now
  claim (old @seated).is_prefix_of(@seated)

  if @has_had_cubby(order) { return }
  cubby = @vacated.pop() else @cubbies.size
  if cubby == @cubbies.size { @cubbies.push(Cubby {}) }
  @cubbies[cubby].order = order
  @orders[order].stay = Stay { cubby, since: now }
  @seated.push(order)
  @time = proof_only(now)
}

// Puts the items in the cubby that was reserved for their order.
pub fn Wall.put(edit self, lot: Lot, now: Nanos) {
  require lot.quantity <= @orders[lot.order].missing()
  proved require @time <= now
  claim @sorted == old @sorted + [lot]

  stay = @orders[lot.order].stay else panic("a cubby is reserved before anything is put in it")
  @cubbies[stay.cubby].lots.push(lot)
  @orders[lot.order].present += lot.quantity
  @sorted = proof_only(@sorted + [lot])
  @last_worked_at = now
  @time = proof_only(now)
  note_if_complete(lot.order, edit @orders[lot.order], edit @ready, now)
}

// Stops the order from waiting for these items.
pub fn Wall.declare_short(edit self, shortage: Shortage, now: Nanos) {
  require shortage.lot.quantity <= @orders[shortage.lot.order].missing()
  proved require @time <= now, shortage.official_at <= now
  claim @written_off == old @written_off + [shortage]

  lot = shortage.lot
  @orders[lot.order].short += lot.quantity
  @written_off = proof_only(@written_off + [shortage])
  @time = proof_only(now)
  if @orders[lot.order].is_finished() { @finished += 1 }
  note_if_complete(lot.order, edit @orders[lot.order], edit @ready, now)
}

fn note_if_complete(order: Int, edit progress: Progress, edit ready: Deque<Int>, now: Nanos) {
  if progress.missing() > 0 { return }
  progress.complete_at = now
  if progress.present > 0 { ready.push_back(order) }
}

// Gives a packer the order that has been complete for longest. It keeps its cubby until `pack`.
pub fn Wall.next_to_pack(edit self) -> Int? {
  order = try @ready.pop_front()
  if not @being_packed.add(order) { panic("an order only becomes ready once") }
  order
}

// Frees the order's cubby, and returns what was in it.
pub fn Wall.pack(edit self, order: Int, now: Nanos) -> ignorable List<Lot> {
  require @being_packed.has(order) and @orders[order].packed_at is none
  proved require @time <= now
  claim @orders[order].packed_at == now

  // The parcel has nobody else's items, and only lacks those that are officially short.
  claim every lot in result { lot.order == order }
  claim result == @sorted.filter(lot => lot.order == order)
  claim result.sum(lot => lot.quantity) + @orders[order].short == @orders[order].wanted

  stay = @orders[order].stay else panic("an order with something to pack has a cubby")
  emptied = replace(edit @cubbies[stay.cubby], Cubby {})
  @vacated.push(stay.cubby)
  @being_packed.swap_remove(order)
  @orders[order].packed_at = now
  @finished += 1
  @last_worked_at = now
  @time = proof_only(now)
  emptied.lots
}
