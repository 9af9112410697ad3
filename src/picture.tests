import random
import ./model

fn bounds(from: Int, to: Int, columns: Int) -> List<(Int, Int)> {
  picture = Picture { span: Span { from, to }, columns }
  List.filled_by(columns, column => (picture.column_start(column), picture.column_end(column)))
}

test "columns share out the samples, or repeat them when there are too few" {
  expect bounds(10, 20, 3) == [(10, 13), (13, 16), (16, 20)]
  expect bounds(10, 12, 4) == [(10, 11), (10, 11), (11, 12), (11, 12)]
  expect bounds(0, 1 << 40, max_columns).last() == ((1 << 40) - (1 << 24), 1 << 40)
}

test "final columns agree with the rendered samples" (seed: u32, width: u8) {
  var rng = random.new(seed)
  example = model.example(edit rng, has_fades: each(false, true))
  picture = Picture { span: example.some_span(edit rng), columns: Int(width) + 1 }
  expect picture.exact(example.track, 0, picture.columns).list()
    == model.outline(example.samples[picture.span.from..picture.span.to], picture.columns)
}

test "a rough extent is the union of its final columns" (seed: u32, width: u8) {
  var rng = random.new(seed)
  example = model.example(edit rng, has_fades: each(false, true))
  picture = Picture { span: example.some_span(edit rng), columns: Int(width) + 1 }
  columns = model.outline(example.samples[picture.span.from..picture.span.to], picture.columns)
  expect picture.rough(example.track).list()
    == columns.chunks(16)
      .map(group => model.extent_of(group.flat_map(each => [each.low, each.high])))
}
