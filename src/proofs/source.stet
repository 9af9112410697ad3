// Lemmas about a source's peaks, and why its layers hold them.
part of source

// ## Peaks

pub proof fn peak_is_least(source: Source, side: Int, from: Int, to: Int) {
  require from < to
  decreases to - from
  claim every i in from..to {
    source.peak(side, from, to) <= on_side(side, source.sample_at(i))
  }

  claim any i in from..to {
    source.peak(side, from, to) == on_side(side, source.sample_at(i))
  }

  if from < to - 1 { peak_is_least(source, side, from, to - 1) }
}

pub proof fn peak_splits(source: Source, side: Int, from: Int, middle: Int, to: Int) {
  require from <= middle <= to
  claim source.peak(side, from, to)
    == min(source.peak(side, from, middle), source.peak(side, middle, to))

  peak_of_splits(source.width(), source.pages, side, from, middle, to)
}

pub proof fn peak_of_part(
  source: Source,
  side: Int,
  from: Int,
  to: Int,
  part_from: Int,
  part_to: Int,
) {
  require from <= part_from <= part_to <= to
  claim source.peak(side, from, to) <= source.peak(side, part_from, part_to)

  peak_splits(source, side, from, part_from, to)
  peak_splits(source, side, part_from, part_to, to)
}

proof fn peak_of_splits(width: Int, pages: [Page], side: Int, from: Int, middle: Int, to: Int) {
  require 2 <= width <= 4, from <= middle <= to
  decreases to - middle
  claim peak_of(width, pages, side, from, to)
    == min(peak_of(width, pages, side, from, middle), peak_of(width, pages, side, middle, to))

  if middle < to { peak_of_splits(width, pages, side, from, middle, to - 1) }
}

// ## Reading pages and layers

// A page has its own samples, and then the first few of the next.
pub proof fn page_has_sample(source: Source, page: Int, offset: Int) {
  spec per_page = page_size(source.width())

  require 0 <= page, 0 <= offset < per_page + overlap, page * per_page + offset < source.size

  claim page < source.pages.size
    and number_at(source.width(), source.pages[page].value, offset)
      == source.sample_at(page * per_page + offset)
}

pub proof fn page_has_peak(source: Source, side: Int, page: Int, from: Int, to: Int) {
  spec start = page * page_size(source.width())

  require 0 <= page < source.pages.size,
    0 <= from <= to <= page_size(source.width()) + overlap,
    start + to <= source.size
  decreases to - from

  claim peak_in(source.width(), source.pages[page].value, side, from, to)
    == source.peak(side, start + from, start + to)

  unfold peak_in(source.width(), source.pages[page].value, side, from, to)
  if from < to { page_has_peak(source, side, page, from, to - 1) }
}

pub proof fn layer_has_peak(source: Source, layer: Int, side: Int, block: Int) {
  require 0 <= layer < source.layers.size, 0 <= side <= 1

  spec per_entry = samples_per_entry(layer)

  require 0 <= block, block * per_entry < source.size

  claim number_at(source.width(), source.layers[layer], 2 * block + side)
    == source.peak(side, block * per_entry, min((block + 1) * per_entry, source.size))

  entry_has_peak(
    source.width(),
    source.pages,
    source.size,
    per_entry,
    source.layers[layer],
    side,
    block,
  )
}

pub proof fn layer_has_joined_peak(source: Source, layer: Int, side: Int, from: Int, to: Int) {
  require 0 <= layer < source.layers.size, 0 <= side <= 1

  spec per_entry = samples_per_entry(layer)

  require 0 <= from < to, to * per_entry <= source.size

  claim joined(source.width(), source.layers[layer], side, from, to)
    == source.peak(side, from * per_entry, to * per_entry)

  entries_have_peak(
    source.width(),
    source.pages,
    source.size,
    per_entry,
    source.layers[layer],
    side,
    from,
    to,
  )
}

proof fn entry_has_peak(
  width: Int,
  pages: [Page],
  count: Int,
  per_entry: Int,
  layer: [u8],
  side: Int,
  block: Int,
) {
  require 2 <= width <= 4, per_entry >= 1, summarizes(layer, per_entry, width, pages, count)
  require 0 <= side <= 1, 0 <= block, block * per_entry < count
  claim number_at(width, layer, 2 * block + side)
    == peak_of(width, pages, side, block * per_entry, min((block + 1) * per_entry, count))
}

proof fn entries_have_peak(
  width: Int,
  pages: [Page],
  count: Int,
  per_entry: Int,
  layer: [u8],
  side: Int,
  from: Int,
  to: Int,
) {
  require 2 <= width <= 4, per_entry >= 1, summarizes(layer, per_entry, width, pages, count)
  require 0 <= side <= 1, 0 <= from < to, (to - 1) * per_entry < count
  decreases to - from
  claim joined(width, layer, side, from, to)
    == peak_of(width, pages, side, from * per_entry, min(to * per_entry, count))

  entry_has_peak(width, pages, count, per_entry, layer, side, to - 1)
  if from < to - 1 {
    entries_have_peak(width, pages, count, per_entry, layer, side, from, to - 1)
    peak_of_splits(
      width,
      pages,
      side,
      from * per_entry,
      (to - 1) * per_entry,
      min(to * per_entry, count),
    )
  }
}

// ## Adding a page

proof fn earlier_peaks_stay(width: Int, pages: [Page], page: Page, side: Int, from: Int, to: Int) {
  require 2 <= width <= 4, 0 <= from, to <= pages.size * page_size(width)
  decreases to - from
  claim peak_of(width, pages + [page], side, from, to) == peak_of(width, pages, side, from, to)

  if from < to { earlier_peaks_stay(width, pages, page, side, from, to - 1) }
}

proof fn last_page_has_peak(width: Int, pages: [Page], page: Page, side: Int, from: Int, to: Int) {
  require 2 <= width <= 4, 0 <= from, to <= page_size(width)

  spec start = pages.size * page_size(width)

  decreases to - from

  claim peak_of(width, pages + [page], side, start + from, start + to)
    == peak_in(width, page.value, side, from, to)

  if from < to { last_page_has_peak(width, pages, page, side, from, to - 1) }
}

proof fn page_is_summarized(
  width: Int,
  pages: [Page],
  page: Page,
  count: Int,
  before: [u8],
  after: [u8],
) {
  require 2 <= width <= 4, 1 <= count <= page_size(width)

  spec done = pages.size * page_size(width)
  spec start = done / 32

  require summarizes(before, block_size, width, pages, done)
  require after.size == width * (start + 16 * count.ceil_div(8 * block_size))
  require every n in 0..start { number_at(width, after, n) == number_at(width, before, n) }
  require every n in start..start + 2 * count.ceil_div(block_size) {
    number_at(width, after, n) == first_layer_number(width, page.value, count, n - start)
  }

  claim summarizes(after, block_size, width, pages + [page], done + count)

  prove done % 512 == 0
  prove after.size >= 2 * width * 8 * (done + count).ceil_div(block_size).ceil_div(8) by {
    cases width
  }

  prove every n in 0..2 * (done + count).ceil_div(block_size) {
    number_at(width, after, n)
      == block_peak(width, pages + [page], done + count, block_size, n / 2, n % 2)
  } by {
    unfold block_peak(width, pages + [page], done + count, block_size, n / 2, n % 2)
    if n < start {
      unfold block_peak(width, pages, done, block_size, n / 2, n % 2)
      earlier_peaks_stay(width, pages, page, n % 2, n / 2 * block_size, (n / 2 + 1) * block_size)
    } else {
      from = (n - start) / 2 * block_size
      last_page_has_peak(width, pages, page, n % 2, from, min(from + block_size, count))
    }
  }
}

// ## Adding a layer

proof fn padding_changes_nothing(width: Int, pages: [Page], count: Int, before: [u8], after: [u8]) {
  require 2 <= width <= 4,
    count >= 0,
    summarizes(before, block_size, width, pages, count),
    before.is_prefix_of(after)
  claim summarizes(after, block_size, width, pages, count)
}

spec fn is_layer_above(width: Int, below: [u8], count: Int, layer: [u8]) -> Bool {
  layer.size >= 2 * width * 8 * count.ceil_div(fan_out).ceil_div(8)
    and every n in 0..2 * count.ceil_div(fan_out) {
      number_at(width, layer, n) == upper_layer_number(width, below, count, n)
    }
}

proof fn layer_is_summarized(
  width: Int,
  pages: [Page],
  size: Int,
  per_entry: Int,
  below: [u8],
  layer: [u8],
) {
  require 2 <= width <= 4,
    per_entry >= 1,
    size >= 1,
    summarizes(below, per_entry, width, pages, size)

  spec count = size.ceil_div(per_entry)

  require size.ceil_div(fan_out * per_entry) == count.ceil_div(fan_out)
  require is_layer_above(width, below, count, layer)

  claim summarizes(layer, fan_out * per_entry, width, pages, size)

  blocks = count.ceil_div(fan_out)
  unfold summarizes(layer, fan_out * per_entry, width, pages, size)
  prove every n in 0..2 * blocks {
    number_at(width, layer, n) == block_peak(width, pages, size, fan_out * per_entry, n / 2, n % 2)
  } by {
    block_joins_entries(width, pages, size, per_entry, below, n / 2, n % 2)
  }
}

proof fn block_joins_entries(
  width: Int,
  pages: [Page],
  size: Int,
  per_entry: Int,
  below: [u8],
  block: Int,
  side: Int,
) {
  require 2 <= width <= 4,
    per_entry >= 1,
    size >= 1,
    summarizes(below, per_entry, width, pages, size)

  spec (from, to) = (block * fan_out, min((block + 1) * fan_out, size.ceil_div(per_entry)))

  require 0 <= side <= 1, 0 <= from < to

  claim joined(width, below, side, from, to)
    == block_peak(width, pages, size, fan_out * per_entry, block, side)

  entries_end_with_block(size, per_entry, block)
  entries_have_peak(width, pages, size, per_entry, below, side, from, to)
}

// This has a lemma of its own since multiplying makes a larger proof slow.
proof fn entries_end_with_block(size: Int, per_entry: Int, block: Int) {
  require per_entry >= 1, size >= 1, block >= 0

  spec to = min((block + 1) * fan_out, size.ceil_div(per_entry))
  claim (to - 1) * per_entry < size
  claim min(to * per_entry, size) == min((block + 1) * (fan_out * per_entry), size)
}
