import runtime
import ./clip { Span }
import ./fixtures { silent_track, start_draw }
import ./view { View }

fn make_room_and_draw(edit allowance: Allowance, edit calls: Calls) {
  allowance.make_room_for_call(calls)
  start_draw(edit calls, silent_track())
}

test "an allowance covers the unfinished calls, and no more than twice those" (
  turns: List<(u8, u8)>,
) {
  var allowance = Allowance(), calls = Calls()
  for (started, steps) in turns.first_items(12) {
    for _ in 0..started { make_room_and_draw(edit allowance, edit calls) }
    for _ in 0..3 * Int(steps) {
      if calls.has_work() { _ = calls.step() }
    }

    allowance.give_back(edit calls)
    count = calls.waiting.size
    expect bytes_for(count, 0) <= Memory.total() <= bytes_for(2 * count.round_up(calls_per_lot), 0)
  }
}

test "a call that there's no memory for is refused, until there is" {
  runtime.simulate_memory_shortage(true)
  var allowance = Allowance(), calls = Calls()
  for _ in 0..calls_per_lot { make_room_and_draw(edit allowance, edit calls) }
  others = Memory.open(:drawing)
  others.set((runtime.read(:memory_limit) else panic("a shortage has a limit")) / 10)
  expect make_room_and_draw(edit allowance, edit calls) fails :full
  _ = take others
  make_room_and_draw(edit allowance, edit calls)
}

test "a view's memory is held until it's replaced, and an ordinary one is never refused" {
  runtime.simulate_memory_shortage(true)
  var allowance = Allowance(), calls = Calls()
  expect allowance.make_room_for_view(200) succeeds
  tracks = Set.of(List.filled_by(200, n => "{n}"))
  _ = calls.scroll(View { span: Span { from: 0, to: 1 }, tracks })
  allowance.give_back(edit calls)
  expect Memory.total() == bytes_for(0, 200) > 0

  _ = calls.scroll(View { span: Span { from: 0, to: 1 }, tracks: Set() })
  allowance.give_back(edit calls)
  expect Memory.total() == 0

  others = Memory.open(:drawing)
  others.set((runtime.read(:memory_limit) else panic("a shortage has a limit")) / 10)
  expect allowance.make_room_for_view(128) succeeds
  expect allowance.make_room_for_view(129) fails :full
}
