// A recording of one channel, in the format that the workstation supplied, with its summaries.
//
// The samples are kept in pages, so that memory is only taken for those that have arrived.
part proofs/source

import ./pcm { Format, highest, number_at, row_bytes }
import ./summary {
  block_size, fan_out, first_layer_number, joined, on_side, peak_in, upper_layer_number,
  summarize_layer, summarize_samples,
}

pub const max_samples = 1 << 30  // That's over six hours at 48 kHz.

// The samples in a page, where each takes `width` bytes. With its overlap it just fits in 384 KB,
// which is the large size that the allocator wastes least on.
pub inline fn page_size(width: Int) -> Size {
  require 2 <= width <= 4

  (384 << 10) / width - 8 * block_size
}

// A page ends with this many samples of the next, or with zeros where there are no more. So a
// stretch of up to a block can be loaded from the page that it starts in.
pub const overlap = block_size + row_bytes / 2

pub type SampleCount = Int where 1 <= it <= max_samples
pub type Page = Frozen<List<u8>>

pub type Source {
  pub readonly format: Format,
  pub readonly size: SampleCount,
  pub readonly pages: List<Page>,
  pub readonly layers: List<List<u8>>,  // The last has at most `fan_out` entries.
}
  claim are_pages(@format.bytes_per_sample, @pages, @size)
  claim 1 <= @layers.size <= 8 and every number, layer in @layers {
    summarizes(layer, samples_per_entry(number), @format.bytes_per_sample, @pages, @size)
  }

// Whether these are just the pages that hold `count` samples, and each starts as the one before
// ends.
spec fn are_pages(width: Int, pages: [Page], count: Int) -> Bool {
  require 2 <= width <= 4

  per_page = page_size(width)
  pages.size == count.ceil_div(per_page)
    and (every number, page in pages {
      page.size == (min(count - number * per_page, per_page) + overlap) * width
    })
    and every number in 1..pages.size {
      follows(width, pages[number - 1].value, pages[number].value)
    }
}

spec fn follows(width: Int, earlier: [u8], page: [u8]) -> Bool {
  opaque

  require 2 <= width <= 4

  every n in 0..overlap {
    number_at(width, earlier, page_size(width) + n) == number_at(width, page, n)
  }
}

pub spec fn samples_per_entry(layer: Int) -> Int {
  require 0 <= layer <= 8
  claim 64 <= result <= 1 << 30

  1 << (6 + 3 * layer)
}

// Whether each entry has exactly the lowest and the highest sample of its block.
spec fn summarizes(layer: [u8], per_entry: Int, width: Int, pages: [Page], count: Int) -> Bool {
  opaque

  require 2 <= width <= 4, per_entry >= 1

  blocks = count.ceil_div(per_entry)
  layer.size >= 2 * width * 8 * blocks.ceil_div(8) and every n in 0..2 * blocks {
    number_at(width, layer, n) == block_peak(width, pages, count, per_entry, n / 2, n % 2)
  }
}

spec fn block_peak(
  width: Int,
  pages: [Page],
  count: Int,
  per_entry: Int,
  block: Int,
  side: Int,
) -> Int {
  opaque

  require 2 <= width <= 4

  peak_of(width, pages, side, block * per_entry, min((block + 1) * per_entry, count))
}

// A source whose pages are still arriving.
pub type Draft {
  format: Format,
  size: SampleCount,
  pages: List<Page> = [],
  first_layer: List<u8> = [],
}
  claim is_draft(@format.bytes_per_sample, @size, @pages, @first_layer)

// Whether the pages so far are the start of a source, and the first layer has just their entries.
spec fn is_draft(width: Int, size: Int, pages: [Page], first_layer: [u8]) -> Bool {
  require 2 <= width <= 4

  count = min(size, pages.size * page_size(width))
  are_pages(width, pages, count)
    and summarizes(first_layer, block_size, width, pages, count)
    and first_layer.size == 2 * width * 8 * count.ceil_div(8 * block_size)
}

pub fn Draft.new(format: Format, size: SampleCount) -> Draft { Draft { format, size } }

// The samples in the page that starts at `start`, apart from its overlap.
pub fn samples_in_page(format: Format, size: SampleCount, start: Size) -> Int {
  min(size - start, page_size(format.bytes_per_sample))
}

// A page is summarized as it arrives, while it's still in the processor's cache.
pub fn Draft.add(edit self, take page: Page) {
  claim @pages == old @pages + [page] and @format == old @format and @size == old @size

  match @format {
    :s16 => add_page<2>(@size, edit @pages, edit @first_layer, page)
    :s24 => add_page<3>(@size, edit @pages, edit @first_layer, page)
    :s32 => add_page<4>(@size, edit @pages, edit @first_layer, page)
  }
}

fn add_page<width>(
  size: SampleCount,
  edit pages: List<Page>,
  edit layer: List<u8>,
  take page: Page,
) {
  proved require is_draft(width, size, pages, layer)
  claim is_draft(width, size, pages, layer) and pages == old pages + [page]

  count = min(size - pages.size * page_size(width), page_size(width))
  if count <= 0 or page.size != (count + overlap) * width { panic("a page is the wrong size") }
  if pages.last() is some(earlier) {
    if earlier[page_size(width) * width..] != page[..overlap * width] {
      panic("a page doesn't start with the overlap of the one before")
    }
  }

  summarize_samples<width>(page.value, count, edit layer)
  proof page_is_summarized(width, old pages, page, count, old layer, layer)
  pages.push(page)
}

pub fn Draft.finish(take self) -> Source {
  require @pages.size == @size.ceil_div(page_size(@format.bytes_per_sample))
  claim result.format == @format and result.size == @size and result.pages == @pages

  Draft { format, size, pages, first_layer } = take self
  spec width = format.bytes_per_sample
  var layers: List<List<u8>> = [first_layer], count = size.ceil_div(block_size)
  spec unpadded = layers[0]
  layers[0].grow_by(summary.padding, 0)
  proof padding_changes_nothing(width, pages, size, unpadded, layers[0])
  while count > fan_out {
    invariant 1 <= layers.size <= 8 and count == size.ceil_div(samples_per_entry(layers.size - 1))

    layer = layer_above(format, layers[layers.size - 1], count)
    proof layer_is_summarized(
      width,
      pages,
      size,
      samples_per_entry(layers.size - 1),
      layers[layers.size - 1],
      layer,
    )
    layers.push(layer)
    count = count.ceil_div(fan_out)
  }

  Source { format, size, pages, layers }
}

fn layer_above(format: Format, below: [u8], count: Size) -> List<u8> {
  claim is_layer_above(format.bytes_per_sample, below, count, result)

  match format {
    :s16 => summarize_layer<2>(below, count)
    :s24 => summarize_layer<3>(below, count)
    :s32 => summarize_layer<4>(below, count)
  }
}

pub fn Source.sample(self, index: Size) -> i32 {
  claim result == @sample_at(index)

  size = page_size(@format.bytes_per_sample)
  @format.sample_at(@pages[index / size].value, index % size)
}

// A sample as the workstation sent it.
pub spec fn Source.sample_at(self, index: Int) -> Int { sample_in(@width(), @pages, index) }

pub spec fn Source.width(self) -> Int {
  claim 2 <= result <= 4

  @format.bytes_per_sample
}

spec fn sample_in(width: Int, pages: [Page], index: Int) -> Int {
  opaque

  require 2 <= width <= 4
  claim -1 - highest(width) <= result <= highest(width)

  page = pages.get(index / page_size(width)) else return 0
  number_at(width, page.value, index % page_size(width))
}

// On side 0, this is the lowest sample in a stretch. On side 1, it's the highest with its bits
// flipped.
pub spec fn Source.peak(self, side: Int, from: Int, to: Int) -> Int {
  peak_of(@width(), @pages, side, from, to)
}

spec fn peak_of(width: Int, pages: [Page], side: Int, from: Int, to: Int) -> Int {
  opaque

  require 2 <= width <= 4
  decreases to - from
  claim -1 - highest(width) <= result <= highest(width)

  if to <= from { return highest(width) }
  min(peak_of(width, pages, side, from, to - 1), on_side(side, sample_in(width, pages, to - 1)))
}
