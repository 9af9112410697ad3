import random
import ./calls { Calls }
import ./fixtures { start_draw }
import ./model

fn plain_write_all(steps: [Step]) -> List<u8> {
  var out = List<u8>()
  for step in steps { step.reply().write(edit out) }
  out
}

test "steps that are drawn together give the lines that they would one by one" {
  var rng = random.new(each(1, 2, 3)), calls = Calls(), steps = List<Step>()
  for columns in [1500, 1500, 512, 3] {
    example = model.example(edit rng)
    span = example.some_span(edit rng)
    start_draw(edit calls, Frozen.of(example.track), span, columns)
  }

  while calls.has_work() { steps.push(calls.step()) }
  for batch in [steps[..], steps[5..9]] { expect write_all(batch) == plain_write_all(batch) }

  // Parts of different calls, or with one missing between them, aren't joined.
  for batch in [[steps[4], steps[9]], [steps[4], steps[6]]] {
    expect write_all(batch) == plain_write_all(batch)
  }
}
