// Runs release, picking, sorting, packing and the supervisor on one clock, which jumps from event
// to event.

part accounts

import ./bins { planned, unsent }
import ./clock { is_by }
import ./lineup { Lineup, Swap }
import ./lookout { Lookout }
import ./lots { Selection, counts_no_stranger, counts_one_order, has_order }
import ./packing { Packing }
import ./picking { Picking }
import ./release { Backlog }
import ./scenario { Nanos, Order, Scenario }
import ./sorting { Sorting }
import ./supervision { Supervision }
import ./wall { Wall, wanted_items }

// What the supervisor can do for a stalled wall.
type Remedy = swap | loan(Int)

pub type Warehouse {
  pub readonly backlog: Backlog,
  pub readonly picking: Picking,
  pub readonly lineup: Lineup,
  sorting: Sorting,
  pub readonly wall: Wall,
  packing: Packing,
  pub readonly supervision: Supervision,
  lookout: Lookout = Lookout(),

  pub readonly scenario: ProofOnly<Scenario>,
  now: Nanos = 0,

  // When a task last ended or a shortage became official. A release doesn't count, since orders may
  // go on being released long after the workers have stopped.
  pub readonly last_progress_at: Nanos = 0,
}
  claim every method {
    @scenario == old @scenario and @backlog.rush_held_back == old @backlog.rush_held_back
  }
  // The run has the equipment and the policy that the planner asked for.
  claim @scenario.is_valid()
  claim @wall.capacity == @scenario.equipment.cubbies, @backlog.cubbies == @wall.capacity
  claim @lineup.reach == @scenario.equipment.reach
  claim @picking.containers.usual == @scenario.equipment.bins
  claim @picking.containers.spares == (@scenario.supervisor?.spares else 0)
  claim @picking.bin_capacity == @scenario.equipment.bin_capacity
  claim @backlog.ordinary.policy == @scenario.policy,
    @backlog.released_at.size == @scenario.orders.size
  claim @supervision.supervisor == @scenario.supervisor
  claim every visit in @supervision.visits { visit.is_one_remedy(@scenario.equipment.reach) }
  claim @backlog.is_for(@scenario.orders)
  claim @backlog.rush.arrivals.size == @scenario.orders.count(order => order.is_rush)
  claim every bin in @picking.bins { bin.keeps_rush_apart(@scenario.orders) }
  claim @picking.stock.stocked == @scenario.shelves,
    @picking.stock.shortage_delay == @scenario.shortage_delay
  claim wanted_items(@wall) == @scenario.orders.map(order => order.lines.sum(line => line.quantity))

// No worker or bin can make progress without intervention.
pub spec fn Warehouse.is_at_standstill(self) -> Bool {
  @backlog.is_at_standstill(@now, @wall.finished)
    and @picking.is_at_standstill()
    and @sorting.is_at_standstill(@lineup, @wall)
    and @packing.is_at_standstill(@wall)
}

// Says that if a bin is within reach, there's no awaited bin to swap it with or to lend a spare to.
pub spec fn Warehouse.has_no_remedy(self) -> Bool {
  @lineup.within_reach == 0
    or ((every load in @lineup.queued_loads() { not @wall.awaits(load.lots) })
      and (@picking.containers.all_are_in_use() or every bin in @picking.bins {
        bin.sent_at is not none or not @wall.awaits(bin.pick_list)
      }))
}

pub spec fn Warehouse.has_stopped(self) -> Bool {
  @is_at_standstill()
    and @supervision.expected is none
    and (@scenario.supervisor is none or @has_no_remedy())
    and @is_consistent()
}

// Says that the items from this shelf that reached the order's cubby, and those that were declared
// short, are as many as it asked for.
pub spec fn Warehouse.is_filled(self, order: Int, shelf: Int) -> Bool {
  which = Selection { order, shelf }
  which.in_lots(@wall.sorted) + which.in_shortages(@wall.written_off)
    == which.in_orders([order], @scenario.orders)
}

pub spec fn Warehouse.is_consistent(self) -> Bool {
  @sorting.agrees_with(@lineup, @wall)
    and @sorting.unattended(@lineup) == 0
    and @packing.agrees_with(@wall)
    and @wall.time <= @now
    and @backlog.is_within_limit(@wall.finished)
    and @has_every_container()
    and @has_every_bin()
    and @has_every_item()
    and @has_planned_what_was_released()
    and @picking.overlooks_nothing()
    and @lookout.is_up_to_date(@picking.bins, @wall)
    and @wall.written_off == @picking.stock.shortages[..@picking.stock.confirmed]
}

pub spec fn Warehouse.has_planned_what_was_released(self) -> Bool {
  every which: Selection {
    planned(which, @picking.bins) == which.in_orders(@backlog.released_orders, @scenario.orders)
  }
}

// No item is lost or invented between a picker and a cubby.
pub spec fn Warehouse.has_every_item(self) -> Bool {
  every which: Selection {
    @picking.delivered(which) == @sorting.items(@lineup, which) + which.in_lots(@wall.sorted)
  }
}

// Says that the bins at the wall, the sorters and the cubbies each have just what they had.
spec fn Warehouse.has_every_item_where_it_was(self, earlier: Warehouse) -> Bool {
  @lineup.has_same_bins_as(earlier.lineup)
    and identical(@sorting, earlier.sorting)
    and @wall.cubbies == earlier.wall.cubbies
    and @wall.orders == earlier.wall.orders
}

// The bins at the wall are those that have come back and aren't empty, each under its own number.
pub spec fn Warehouse.has_every_bin(self) -> Bool {
  @lineup.is_listed_in(@picking.bins)
    and every bin: Int { @lineup.copies_of(bin) == @picking.handed_over(bin) }
}

// A container that wasn't given back would look like a gridlock.
pub spec fn Warehouse.has_every_container(self) -> Bool {
  @picking.containers_at_wall() == @lineup.containers()
}

// Nothing is overdue, so the clock never has to go back.
pub spec fn Warehouse.is_on_time(self) -> Bool {
  @backlog.is_on_time(@now)
    and @picking.is_on_time(@now)
    and @sorting.is_on_time(@now)
    and @packing.is_on_time(@now)
    and @supervision.is_on_time(@now)
    and (@picking.stock.next_confirmation() else @now) >= @now
}

pub fn Warehouse.new(scenario: Scenario, rush_held_back: Bool) -> Warehouse {
  proved require not rush_held_back or scenario.must_never_jam()
  claim if succeeds { result.backlog.rush_held_back == rush_held_back }
  claim if scenario.is_valid() { succeeds } else { fails :invalid(_) }
  claim if succeeds {
    result.scenario == scenario and result.is_consistent() and result.is_on_time()
  }

  scenario.validate()
  wanted = scenario.orders.map(order => order.lines.sum(line => line.quantity))
  Warehouse {
    backlog: Backlog(scenario.policy, scenario.orders, scenario.equipment.cubbies, rush_held_back),
    picking: Picking(scenario),
    lineup: Lineup(scenario.equipment.reach),
    sorting: Sorting(scenario.sorters),
    wall: Wall(scenario.equipment.cubbies, wanted),
    packing: Packing(scenario.packers),
    supervision: Supervision(scenario.supervisor),
    scenario: proof_only(scenario),
  }
}

// Runs until nothing more can happen.
pub fn Warehouse.run(edit self, orders: [Order]) {
  proved require orders == @scenario.orders, @is_consistent(), @is_on_time()
  claim if succeeds { @has_stopped() }

  // From each shelf, a finished order got just what it asked for, less what's officially short.
  claim if succeeds {
    every order, progress in @wall.orders {
      every shelf: Int { not progress.is_finished() or @is_filled(order, shelf) }
    }
  } by {
    fills_finished_order(self, order, shelf)
  }

  loop {
    @start_work(orders)
    work_at = @next_work_end()

    // Calls and arrivals come last at their instant, after even the tasks that take no time.
    if work_at != @now {
      if @supervision.next_arrival() == @now {
        @visit()
        continue
      }

      if @supervision.can_call() and @look_for_remedy() is not none { @supervision.call(@now) }
    }

    @now = earlier(earlier(work_at, @next_release()), @supervision.next_arrival()) else return
    if work_at == @now { @last_progress_at = @now }
    @finish_work()
  }
}

pub fn Warehouse.has_unfinished_order(self) -> Bool {
  @wall.orders.any(progress => not progress.is_finished())
}

// Starts all that can start now. No stage here enables an earlier one, so one pass is enough.
fn Warehouse.start_work(edit self, orders: [Order]) {
  proved require orders == @scenario.orders, @is_consistent(), @is_on_time()
  claim if succeeds { @is_consistent() and @is_on_time() }
  claim if succeeds and @next_work_end() is none and @next_release() returns none {
    @is_at_standstill()
  }

  while @next_release() == @now { @release_batch(orders) }
  @picking.send_pickers(@now)
  @sorting.start_puts(edit @lineup, edit @wall, @now)
  @packing.start_orders(edit @wall, @now)
}

fn Warehouse.release_batch(edit self, orders: [Order]) {
  proved require orders == @scenario.orders, @is_consistent(), @is_on_time()
  proved require @next_release() returns some(time) and time == @now
  claim @is_consistent(), @is_on_time()

  @picking.plan(@backlog.release(@now), orders)
}

// Packing comes first, so that a sorter can use a cubby that's freed at the same instant.
fn Warehouse.finish_work(edit self) {
  proved require @is_consistent(), @backlog.is_on_time(@now), @supervision.is_on_time(@now)
  claim if succeeds { @is_consistent() and @is_on_time() }

  @packing.finish_orders(edit @wall, @now)
  @finish_walks()
  @declare_shortages()
  @finish_puts()
}

fn Warehouse.finish_walks(edit self) {
  proved require @is_consistent()
  claim if succeeds { @is_consistent() and @picking.is_on_time(@now) }

  @lineup.enqueue(@picking.finish_walks(@now))
}

fn Warehouse.declare_shortages(edit self) {
  proved require @is_consistent()
  claim @is_consistent(), (@picking.stock.next_confirmation() else @now) >= @now
  claim if (old @picking).is_on_time(@now) { @picking.is_on_time(@now) }

  while @picking.confirm_shortage(@now) is some(shortage) { @wall.declare_short(shortage, @now) }
}

fn Warehouse.finish_puts(edit self) {
  proved require @is_consistent()
  claim if succeeds { @is_consistent() and @sorting.is_on_time(@now) }
  claim @picking.stock.next_confirmation() == (old @picking).stock.next_confirmation()
  claim if (old @picking).is_on_time(@now) { @picking.is_on_time(@now) }

  @picking.recycle_all(@sorting.finish_puts(edit @lineup, edit @wall, @now), @now)
}

// A bin is within reach, yet no sorter or packer has a task.
fn Warehouse.is_stalled(self) -> Bool {
  claim if @is_consistent() {
    result == (@lineup.within_reach > 0 and @lineup.held() == 0 and @wall.being_packed.is_empty())
  }

  @lineup.within_reach > 0 and @sorting.next_end() is none and @packing.next_end() is none
}

// Looking opens the queued bins and brings the lookout up to date, but moves nothing.
fn Warehouse.look_for_remedy(edit self) -> Remedy? {
  proved require @is_consistent(), @is_on_time()
  claim @is_consistent(), @is_on_time(), @has_every_item_where_it_was(old self)
  claim if not (old self).is_stalled() { result is none and identical(self, old self) }
  claim if result is some(:loan(_)) { @picking.can_lend() }
  claim if (old self).is_at_standstill() {
    @is_at_standstill() and (result is not none or @has_no_remedy())
  }

  if not @is_stalled() { return none }
  if @lineup.look_through_queue(@wall) is not none { return :swap }
  if not @picking.can_lend() { return none }
  :loan(try @lookout.first_awaited(@picking.bins, @wall))
}

// The remedy is chosen on arrival, since the wall may have changed since the call.
fn Warehouse.visit(edit self) {
  proved require @is_consistent(), @is_on_time(), @supervision.next_arrival() == @now
  claim if succeeds { @is_consistent() and @is_on_time() }

  // The supervisor only acts on a stalled wall, and never takes an item out of a bin or a cubby.
  claim if not (old self).is_stalled() {
    identical(self, Warehouse { ..old self, supervision: @supervision })
      and @supervision.visits.last() is some(visit)
      and visit.does_nothing()
  }

  claim @has_every_item_where_it_was(old self)

  match @look_for_remedy() {
    some(:swap) => {
      Swap { brought_in, sent_back } = @lineup.swap(@wall)
      @supervision.end_visit(brought_in, sent_back)
    }
    some(:loan(bin)) => {
      @picking.send_picker(bin, @now)
      @supervision.end_visit(loaned: bin)
    }
    none => @supervision.end_visit()
  }
}

fn Warehouse.next_work_end(self) -> Nanos? {
  at_shelves = earlier(@picking.next_arrival(), @picking.stock.next_confirmation())
  earlier(at_shelves, earlier(@sorting.next_end(), @packing.next_end()))
}

fn Warehouse.next_release(self) -> Nanos? { @backlog.next_release(@now, @wall.finished) }

// Here, none means never.
fn earlier(a: Nanos?, b: Nanos?) -> Nanos? {
  first = a else return b
  second = b else return a
  min(first, second)
}
