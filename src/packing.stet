// Has packers pack the complete orders, which frees their cubbies.

import ./clock
import ./crew { Crew }
import ./scenario { Nanos, Packer }
import ./wall { Wall, needs_packing }

// A packer's job is an order's number.
pub type Packing { packers: List<Packer>, crew: Crew<Int> }
  claim every packer in @packers { packer.per_order >= 0 and packer.per_item >= 0 }

pub spec fn Packing.is_on_time(self, now: Nanos) -> Bool { @crew.is_on_time(now) }

// No packer is working, and no order is left that could be packed.
pub spec fn Packing.is_at_standstill(self, wall: Wall) -> Bool {
  @crew.busy_count() == 0 and every progress in wall.orders { not needs_packing(progress) }
}

// Says that there's a busy packer for each order that the wall has handed over.
pub spec fn Packing.agrees_with(self, wall: Wall) -> Bool {
  @crew.busy_count() == wall.being_packed.size
}

pub fn Packing.new(packers: [Packer]) -> Packing {
  proved require every packer in packers { packer.per_order >= 0 and packer.per_item >= 0 }

  Packing { packers, crew: Crew.new(packers.size) }
}

pub fn Packing.start_orders(edit self, edit wall: Wall, now: Nanos) {
  proved require @agrees_with(wall)
  claim if succeeds { @agrees_with(wall) }
  claim if succeeds and @next_end() is none { @is_at_standstill(wall) }
  claim if (old self).is_on_time(now) { @is_on_time(now) }

  while @crew.has_idle() and wall.next_to_pack() is some(order) {
    worker = @crew.call()
    packer = @packers[worker]
    duration = packer.per_order + i128(wall.orders[order].present) * packer.per_item
    @crew.assign(worker, clock.to_nanos(now + duration), order)
  }
}

pub fn Packing.finish_orders(edit self, edit wall: Wall, now: Nanos) {
  proved require @agrees_with(wall), wall.time <= now
  claim @agrees_with(wall), wall.time <= now
  claim @is_on_time(now)

  while @crew.take_ended(now) is some(task) {
    wall.pack(task.job, now)
    @crew.dismiss(task.worker)
  }
}

pub fn Packing.next_end(self) -> Nanos? { @crew.next_end() }
