// The workers of one kind, and the job that each is doing.

import ./heaps { is_lower }
import ./scenario { Nanos }

pub data Task<Job: Owned> { worker: Int, ends_at: Nanos, job: Job }

// A worker who comes from `call` or `take_ended` has to be assigned or dismissed straight away.
pub type Crew<Job: Owned> {
  pub readonly size: Int,
  idle: Heap<Int>,
  pub readonly tasks: Heap<Task<Job>>,
} where size >= 1
  claim is_heap(@tasks.items(), ends_sooner)

// Says that no task should have ended before now.
pub spec fn Crew.is_on_time(self, now: Nanos) -> Bool {
  every task in @tasks.items() { task.ends_at >= now }
}

pub fn Crew.new(size: Int) -> Crew<Job> {
  Crew { size, idle: Heap.of(List.filled_by(size, worker => worker), is_lower), tasks: Heap() }
}

pub spec fn Crew.busy_count(self) -> Int { @tasks.size }

pub fn Crew.has_idle(self) -> Bool { @tasks.size < @size }

// Returns the idle worker who's listed first.
pub fn Crew.call(edit self) -> Int {
  @idle.pop(is_lower) else panic("a worker who has no task is idle")
}

pub fn Crew.assign(edit self, worker: Int, ends_at: Nanos, take job: Job) {
  @tasks.push(Task { worker, ends_at, job }, ends_sooner)
}

pub fn Crew.dismiss(edit self, worker: Int) { @idle.push(worker, is_lower) }

// Returns when the next task ends, or none if everyone's idle.
pub fn Crew.next_end(self) -> Nanos? { @tasks.peek()?.ends_at }

// Removes a task that has ended. If several end together, the worker who's listed first goes first.
pub fn Crew.take_ended(edit self, now: Nanos) -> Task<Job>? {
  claim if result is some(task) {
    task.ends_at <= now and is_permutation(@tasks.items() + [task], (old @tasks).items())
  } else {
    @is_on_time(now) and identical(self, old self)
  }

  if (try @next_end()) > now { return none }
  @tasks.pop(ends_sooner)
}

fn ends_sooner<Job: Owned>(a: Task<Job>, b: Task<Job>) -> Bool {
  (a.ends_at, a.worker) < (b.ends_at, b.worker)
}
