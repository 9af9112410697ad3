import random
import ./extent { Extent }
import ./fixtures { silent_track, start_draw }
import ./model

test "a wide outline comes in pieces that join up" {
  columns = each(511, 512, 513, 1024, 1500)
  var rng = random.new(each(1, 2, 3))
  example = model.example(edit rng, has_fades: each(false, true))
  var calls = Calls(), joined = List<Extent>()
  start_draw(
    edit calls,
    Frozen.of(example.track),
    Span { from: 0, to: example.samples.size },
    columns,
  )

  expect calls.step().reply().body is :rough(_)
  while joined.size < columns {
    :exact(first, extents) = calls.step().reply().body else panic("some columns are missing")
    expect first == joined.size
    joined.extend(extents.list())
  }

  expect joined == model.outline(example.samples, columns)
  expect calls.step().reply().body == :done
  expect not calls.has_work()
}

test "a call past the limit is refused" {
  var calls = Calls()
  for _ in 0..max_calls { start_draw(edit calls, silent_track()) }
  expect start_draw(edit calls, silent_track()) fails :too_many_calls
}
