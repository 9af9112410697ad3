import runtime
import ./crew { Board, Crew }
import ./memory { Memory }

with Crew = Board()

test "room is held until it's refused or its request ends" {
  first = Memory.open(:storing)
  second = Memory.open(:storing)
  await_room_or_release(first, 10, to_come: 500)
  await_room_or_release(first, 30, to_come: 500)
  await_room_or_release(second, 4)
  expect Memory.total() == 34
  _ = take second
  expect Memory.total() == 30
  runtime.simulate_memory_shortage(true)
  expect await_room_or_release(first, 40) fails :full
  expect Memory.total() == 0
}
