import runtime
import ./crew { Board, Crew }

with Crew = Board()

test "room is held until it's refused or its request ends" {
  first = Memory.open()
  second = Memory.open()
  expect first.hold(10, 500) and first.hold(30, 500) and second.hold(4, 0)
  expect Memory.total() == 34
  _ = take second
  expect Memory.total() == 30
  runtime.simulate_memory_shortage(true)
  expect not first.hold(40, 0)
  expect Memory.total() == 0
}
