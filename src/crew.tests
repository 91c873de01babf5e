test "tasks end in order of time, and then of worker" {
  var crew = Crew<Text>.new(3)
  crew.assign(crew.call(), 9, "slow")
  crew.assign(crew.call(), 4, "quick")
  crew.assign(crew.call(), 4, "just as quick")
  expect not crew.has_idle() and crew.next_end() == 4

  expect crew.take_ended(3) is none
  expect crew.take_ended(4) == Task { worker: 1, ends_at: 4, job: "quick" }
  expect crew.take_ended(4) == Task { worker: 2, ends_at: 4, job: "just as quick" }
  expect crew.take_ended(4) is none

  crew.dismiss(2)
  crew.dismiss(1)
  expect crew.has_idle() and crew.tasks.size == 1
  expect crew.call() == 1
}
