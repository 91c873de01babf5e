// A slow, plain warehouse that's written from README.md and NOTES.md, and calls none of the
// library's code. Its clock ticks one unit at a time, and it asks every worker what they can do at
// each tick.

import /putwall { OrderReport, simulate }
import /src/bins { Bin }
import /src/lots { Load, Lot, Shortage }
import /src/samples { random_warehouse, rushed_warehouse, supervised_warehouse }
import /src/scenario { Point, Policy, Scenario }
import /src/supervision { Visit }
import /src/wall { Stay }

type Walk { until: Int, load: Load, stops: List<Lot> }
type Put { until: Int, load: Load, lot: Lot }
type Pack { until: Int, order: Int }

type Model {
  scenario: Scenario,  // Its stock runs down.
  orders: List<OrderReport>,
  walks: List<Walk?>,
  puts: List<Put?>,
  packs: List<Pack?>,
  free_cubbies: List<Int>,
  bins: List<Bin> = [],
  shortages: List<Shortage> = [],
  unofficial: List<Shortage> = [],
  queue: List<Load> = [],
  bench: List<Load> = [],
  ready: List<Int> = [],
  rush_waits_for_a_cubby: Bool = false,
  called_at: Int? = none,
  visits: List<Visit> = [],
  now: Int = 0,
  last_progress_at: Int = 0,
  last_finish_at: Int = 0,
  wall_worked_at: Int = 0,
}

const home = Point { x: 0, y: 0 }

fn Model.new(scenario: Scenario) -> Model {
  unreleased = OrderReport {
    status: :unreleased,
    present: 0,
    short: 0,
    released_at: none,
    stay: none,
    complete_at: none,
    packed_at: none,
  }

  Model {
    scenario,
    orders: List.filled(scenario.orders.size, unreleased),
    walks: List.filled(scenario.pickers.size, none),
    puts: List.filled(scenario.sorters.size, none),
    packs: List.filled(scenario.packers.size, none),
    free_cubbies: List.filled_by(scenario.equipment.cubbies, cubby => cubby).reversed(),
  }
}

// A tick has several rounds if some task takes no time, or the supervisor visits.
fn Model.tick(edit self) {
  loop {
    if @has_ended_task() { @last_progress_at = @now }
    @finish_tasks()
    @release_rush_orders()
    @release_batches()
    @start_tasks()
    if not @has_ended_task() and not @supervise() { break }
  }

  @now += 1
}

fn Model.has_ended_task(self) -> Bool {
  @walks.any(walk => walk?.until == @now)
    or @puts.any(put => put?.until == @now)
    or @packs.any(pack => pack?.until == @now)
    or @unofficial.any(shortage => shortage.official_at == @now)
}

fn Model.waiting(self, is_rush: Bool) -> List<Int> {
  orders = @scenario.orders
  List
    .filled_by(orders.size, order => order)
    .filter(order => @orders[order].released_at is none and orders[order].placed_at <= @now)
    .filter(order => orders[order].is_rush == is_rush)
    .sorted_by(order => orders[order].placed_at)
}

fn Model.open(self) -> Int { @orders.count(order => order.status is :released | :on_wall) }

fn Model.release_rush_orders(edit self) {
  for order in @waiting(is_rush: true) {
    if @rush_waits_for_a_cubby and @open() >= @scenario.equipment.cubbies { return }
    @release([order])
  }
}

fn Model.release_batches(edit self) {
  policy = @scenario.policy
  placed_at = @scenario.orders.map(order => order.placed_at)
  loop {
    waiting = @waiting(is_rush: false)
    batch = waiting.first_items(policy.batch_size)

    if batch.is_empty() { return }
    if batch.size < policy.batch_size and @now - placed_at[batch[0]] < policy.max_wait { return }
    for number, order in @orders {
      if @scenario.orders[number].is_rush { continue }
      if order.released_at is some(at) and @now - at < policy.interval { return }
    }

    if policy.max_open_orders is some(limit) and @open() + batch.size > limit { return }
    @release(batch)
  }
}

fn Model.release(edit self, batch: [Int]) {
  for order in batch {
    @orders[order].status = :released
    @orders[order].released_at = @now
  }

  @plan_bins(batch)
}

fn Model.plan_bins(edit self, batch: [Int]) {
  // There's an entry for each single item.
  var items = List<(i32, i32, Int, Int, Int)>()
  for rank, order in batch {
    for line_number, line in @scenario.orders[order].lines {
      place = @scenario.shelves[line.shelf].location
      items.grow_by(line.quantity, (place.x, place.y, line.shelf, rank, line_number))
    }
  }

  items.sort()
  for binful in items.chunks(@scenario.equipment.bin_capacity) {
    pick_list = binful.chunks_by(item => item).map(same => {
      (_, _, shelf, rank, _) = same[0]
      Lot { order: batch[rank], shelf, quantity: same.size }
    })

    @bins.push(Bin { pick_list })
  }
}

fn Model.start_tasks(edit self) {
  for picker in 0..@walks.size {
    if @walks[picker] is not none or @in_use() >= @scenario.equipment.bins { continue }
    next = @bins.find_where(bin => bin.sent_at is none) else break
    @send_out(picker, next)
  }

  held = @puts.count(put => put is not none)
  while not @queue.is_empty() and @bench.size + held < @scenario.equipment.reach {
    @bench.push(@queue.remove(0))
  }

  for sorter in 0..@puts.size {
    if @puts[sorter] is none and @bench.find_where(load => @can_sort(load)) is some(at) {
      @start_put(sorter, @bench.remove(at))
    }
  }

  for packer in 0..@packs.size {
    if @packs[packer] is not none or @ready.is_empty() { continue }
    order = @ready.remove(0)
    speed = @scenario.packers[packer]
    @packs[packer] = Pack {
      until: @now + speed.per_order + speed.per_item * @orders[order].present,
      order,
    }
  }
}

fn Model.in_use(self) -> Int {
  @bins.count(bin => bin.sent_at is not none and bin.emptied_at is none)
}

fn Model.send_out(edit self, picker: Int, bin: Int) {
  @bins[bin].picker = picker
  @bins[bin].sent_at = @now
  walk = Walk { until: @now, load: Load { bin, lots: [] }, stops: @bins[bin].pick_list }
  @set_off(picker, walk, home)
}

fn Model.finish_tasks(edit self) {
  for packer in 0..@packs.size {
    if @packs[packer]?.until == @now and @packs[packer].take() is some(pack) {
      @orders[pack.order].status = :packed
      @orders[pack.order].packed_at = @now
      @last_finish_at = @now
      @wall_worked_at = @now
      @free_cubbies.push(@orders[pack.order].stay?.cubby else panic("it has a cubby"))
    }
  }

  for picker in 0..@walks.size {
    while @walks[picker]?.until == @now and @walks[picker].take() is some(walk) {
      @arrive(picker, walk)
    }
  }

  while @unofficial.find_where(shortage => shortage.official_at == @now) is some(at) {
    lot = @unofficial.remove(at).lot
    @orders[lot.order].short += lot.quantity
    @review(lot.order)
  }

  for sorter in 0..@puts.size {
    while @puts[sorter]?.until == @now and @puts[sorter].take() is some(put) {
      @orders[put.lot.order].present += put.lot.quantity
      @wall_worked_at = @now
      @review(put.lot.order)
      if put.load.lots.is_empty() {
        @bins[put.load.bin].emptied_at = @now
      } else if @can_sort(put.load) {
        @start_put(sorter, put.load)
      } else {
        @bench.push(put.load)
      }
    }
  }
}

fn Model.set_off(edit self, picker: Int, take walk: Walk, from: Point) {
  to = if walk.stops.is_empty() { home } else { @scenario.shelves[walk.stops[0].shelf].location }
  walk.until += Int((to.x - from.x).abs() + (to.y - from.y).abs())
    * @scenario.pickers[picker].per_meter
  @walks[picker] = walk
}

fn Model.arrive(edit self, picker: Int, take walk: Walk) {
  if walk.stops.is_empty() {
    @bins[walk.load.bin].returned_at = @now
    if walk.load.lots.is_empty() {
      @bins[walk.load.bin].emptied_at = @now
    } else {
      @queue.push(walk.load)
    }

    return
  }

  wanted = walk.stops.remove(0)
  var found = 0
  while found < wanted.quantity and @scenario.shelves[wanted.shelf].stock > 0 {
    @scenario.shelves[wanted.shelf].stock -= 1
    found += 1
    walk.until += @scenario.pickers[picker].per_item
  }

  if found > 0 { walk.load.lots.push(Lot { ..wanted, quantity: found }) }
  if found < wanted.quantity {
    short = Lot { ..wanted, quantity: wanted.quantity - found }
    shortage = Shortage { lot: short, official_at: @now + @scenario.shortage_delay }
    @shortages.push(shortage)
    @unofficial.push(shortage)
  }

  @set_off(picker, walk, @scenario.shelves[wanted.shelf].location)
}

fn Model.has_place(self, lot: Lot) -> Bool {
  @orders[lot.order].status == :on_wall or not @free_cubbies.is_empty()
}

fn Model.can_sort(self, load: Load) -> Bool { load.lots.any(lot => @has_place(lot)) }

fn Model.start_put(edit self, sorter: Int, take load: Load) {
  lot = load.lots.remove(
    load.lots.find_where(next => @has_place(next)) else panic("it can be sorted")
  )
  if @orders[lot.order].status != :on_wall {
    @orders[lot.order].status = :on_wall
    @orders[lot.order].stay = Stay {
      cubby: @free_cubbies.pop() else panic("one is free"),
      since: @now,
    }
  }

  @puts[sorter] = Put { until: @now + lot.quantity * @scenario.sorters[sorter].per_item, load, lot }
}

fn Model.review(edit self, number: Int) {
  edit order = @orders[number]
  if order.present + order.short < @scenario.orders[number].lines.sum(line => line.quantity) {
    return
  }

  order.complete_at = @now
  if order.present == 0 {
    order.status = :all_short
    @last_finish_at = @now
  } else {
    @ready.push(number)
  }
}

// Returns true if there was a visit.
fn Model.supervise(edit self) -> Bool {
  supervisor = @scenario.supervisor else return false
  swapped = if @is_stalled() { @awaited_in_queue() } else { [] }
  loaned = if @is_stalled() and swapped.is_empty() { @bin_to_lend(supervisor.spares) } else { none }
  if @called_at is none and (not swapped.is_empty() or loaned is not none) { @called_at = @now }

  called_at = @called_at else return false
  if @now < called_at + supervisor.delay { return false }

  brought_in = swapped.first_items(@scenario.equipment.reach)
  sent_back = copy @bench[..brought_in.size]
  @bench = @bench[brought_in.size..] + brought_in
  @queue = @queue.filter(load => not brought_in.has(load)) + sent_back
  if loaned is some(bin) { @send_out(0, bin) }
  @visits.push(Visit {
    called_at,
    arrived_at: @now,
    brought_in: brought_in.map(load => load.bin),
    sent_back: sent_back.map(load => load.bin),
    loaned,
  })

  @called_at = none
  true
}

fn Model.is_stalled(self) -> Bool {
  not @bench.is_empty() and @puts.all(put => put is none) and @packs.all(pack => pack is none)
}

fn Model.is_awaited(self, lots: [Lot]) -> Bool {
  lots.any(lot => @orders[lot.order].status == :on_wall)
}

fn Model.awaited_in_queue(self) -> List<Load> { @queue.filter(load => @is_awaited(load.lots)) }

fn Model.bin_to_lend(self, spares: Int) -> Int? {
  if @walks.any(walk => walk is not none) { return none }
  if @in_use() >= @scenario.equipment.bins + spares { return none }
  @bins.find_where(bin => bin.sent_at is none and @is_awaited(bin.pick_list))
}

// This is longer than any task or wait in a random warehouse. The model runs on for that long after
// the library has stopped, so it would find any progress that the library had given up on.
const overtime = 150

test "the library agrees with the model" (seed: Int) { expect_agreement(random_warehouse(seed)) }

test "the library agrees with the model when there's a supervisor" (seed: Int) {
  expect_agreement(supervised_warehouse(seed))
}

test "the library agrees with the model when there are rush orders" (seed: Int) {
  expect_agreement(rushed_warehouse(seed))
}

test "the library agrees with the model when a bin has many lots" (seed: Int) {
  var scenario = each(random_warehouse(seed), supervised_warehouse(seed), rushed_warehouse(seed))
  scenario.equipment.bin_capacity *= 10
  scenario.policy = Policy { batch_size: 24, max_wait: 80 }
  expect_agreement(scenario)
}

// Says that the day would break rule 8 if every rush order went out as it was placed.
fn jams_a_safe_wall(scenario: Scenario) -> Bool {
  limit = scenario.policy.max_open_orders else return false
  if limit > scenario.equipment.cubbies { return false }

  // The first batch may need two waits: for its orders to be placed, and then to be due.
  var model = Model(scenario)
  while model.now < model.last_progress_at + 2 * overtime { model.tick() }
  model.open() > 0
}

fn expect_agreement(scenario: Scenario) {
  report = simulate(scenario)

  last_release = report.orders.filter_map(order => order.released_at).max() else 0
  var model = Model(scenario)
  model.rush_waits_for_a_cubby = jams_a_safe_wall(scenario)
  while model.now < max(report.ended_at, last_release) + overtime { model.tick() }

  expect report.rush_held_back == model.rush_waits_for_a_cubby
  expect report.orders == model.orders
  expect report.bins == model.bins
  expect report.shortages == model.shortages
  expect report.visits == model.visits and model.called_at is none
  expect report.ended_at
    == if report.gridlock is none { model.last_finish_at } else { model.last_progress_at }

  jam = report.gridlock else return
  expect jam.wall_stopped_at == model.wall_worked_at
  expect jam.queued_bins == model.queue.map(load => load.bin)
  expect jam.blocking_bins.map(blocking => (blocking.bin, Set.of(blocking.orders)))
    == model.bench.map(load => (load.bin, Set.of(load.lots.map(lot => lot.order))))

  unpicked = List
    .filled_by(model.bins.size, bin => Load { bin, lots: model.bins[bin].pick_list })
    .filter(load => model.bins[load.bin].sent_at is none)
  expect jam.unpicked_bins == unpicked.map(load => load.bin)

  for stuck in jam.stuck_orders {
    awaited =
      (model.queue + unpicked).filter(load => load.lots.any(lot => lot.order == stuck.order))
    lots = awaited.flat_map(load => load.lots.filter(lot => lot.order == stuck.order))
    expect stuck.awaited_bins == awaited.map(load => load.bin)
    expect stuck.missing == lots.sum(lot => lot.quantity)
    expect model.orders[stuck.order].stay?.cubby == stuck.cubby
  }
}
