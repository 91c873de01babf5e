// Has packers pack the complete orders, which frees their cubbies.

import ./clock
import ./crew { Crew }
import ./scenario { Nanos, Packer }
import ./wall { Wall }

// A packer's job is an order's number.
pub type Packing { packers: List<Packer>, crew: Crew<Int> }

pub fn Packing.new(packers: [Packer]) -> Packing {
  Packing { packers, crew: Crew.new(packers.size) }
}

pub fn Packing.start_orders(edit self, edit wall: Wall, now: Nanos) {
  while @crew.has_idle() and wall.next_to_pack() is some(order) {
    worker = @crew.call()
    packer = @packers[worker]
    duration = packer.per_order + i128(wall.orders[order].present) * packer.per_item
    @crew.assign(worker, clock.to_nanos(now + duration), order)
  }
}

pub fn Packing.finish_orders(edit self, edit wall: Wall, now: Nanos) {
  while @crew.take_ended(now) is some(task) {
    wall.pack(task.job, now)
    @crew.dismiss(task.worker)
  }
}

pub fn Packing.next_end(self) -> Nanos? { @crew.next_end() }
