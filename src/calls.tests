import random
import ./extent { Extent }
import ./mix { Mix }
import ./model

fn Calls.draw(edit self, from: Int = 0, columns: Int = 1) {
  expect @admit(@latest_id + 1)
  @start(
    "drums",
    Frozen.of(Track(Mix([], []))),
    :rough(Picture { span: Span { from, to: from + 10 }, columns }),
  )
}

test "a wide outline comes in pieces that join up" {
  columns = each(511, 512, 513, 1024, 1500)
  var rng = random.new(each(1, 2, 3))
  example = model.example(edit rng, has_fades: each(false, true))
  var calls = Calls(), joined = List<Extent>()
  expect calls.admit(1)
  span = Span { from: 0, to: example.samples.size }
  calls.start("drums", Frozen.of(example.track), :rough(Picture { span, columns }))

  expect calls.step().reply().body is :rough(_)
  while joined.size < columns {
    :exact(first, extents) = calls.step().reply().body else panic("some columns are missing")
    expect first == joined.size
    joined.extend(extents.list())
  }

  expect joined == model.outline(example.samples, columns)
  expect calls.step().reply().body == :done
  expect not calls.has_work()
}

test "a call past the limit is refused" {
  var calls = Calls()
  for _ in 0..max_calls { calls.draw() }
  expect calls.draw() fails :too_many_calls
}
