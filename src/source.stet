// A recording of one channel, in the format that the workstation supplied, with its summaries.
//
// The samples are kept in pages, so that memory is only taken for those that have arrived.
import ./pcm { Format, row_bytes }
import ./summary { block_bits, block_size, fan_out, summarize_layer, summarize_samples }

pub const max_samples = 1 << 30  // That's over six hours at 48 kHz.

// The samples in a page, where each takes `width` bytes. With its overlap it just fits in 384 KB,
// which is the large size that the allocator wastes least on.
pub inline fn page_size(width: Int) -> Size {
  require 2 <= width <= 4

  (384 << 10) / width - 8 * block_size
}

// A page ends with this many samples of the next, or with zeros where there are no more. So a
// stretch of up to a block can be loaded from the page that it starts in.
pub const overlap = block_size + row_bytes / 2

pub type SampleCount = Int where 1 <= it <= max_samples
pub type Page = Frozen<List<u8>>

pub type Source {
  pub readonly format: Format,
  pub readonly size: SampleCount,
  pub readonly pages: List<Page>,
  pub readonly layers: List<List<u8>>,  // The last has at most `fan_out` entries.
}
  tested claim are_pages(@format, @pages, @size)
  tested claim 1 <= @layers.size <= 8 and every number, layer in @layers {
    summarizes(layer, block_bits(number), @format, @pages, @size)
  }

// Whether these are just the pages that hold `count` samples.
spec fn are_pages(format: Format, pages: [Page], count: Int) -> Bool {
  (width, per_page) = (format.bytes_per_sample, page_size(format.bytes_per_sample))
  pages.size == count.ceil_div(per_page) and every number, page in pages {
    page.size == (min(count - number * per_page, per_page) + overlap) * width
  }
}

// Whether each entry has exactly the lowest and the highest sample of its block.
spec fn summarizes(layer: [u8], bits: Int, format: Format, pages: [Page], count: Int) -> Bool {
  blocks = count.ceil_div(1 << bits)
  layer.size >= 2 * format.bytes_per_sample * blocks.round_up(8) and every block in 0..blocks {
    is_entry(layer, block, format, pages, block << bits, min((block + 1) << bits, count))
  }
}

spec fn is_entry(
  layer: [u8],
  block: Int,
  format: Format,
  pages: [Page],
  from: Int,
  to: Int,
) -> Bool {
  (low, high) = (number_at(format, layer, 2 * block), -1 - number_at(format, layer, 2 * block + 1))
  (every index in from..to { low <= sample_in(format, pages, index) <= high })
    and (any index in from..to { sample_in(format, pages, index) == low })
    and (any index in from..to { sample_in(format, pages, index) == high })
}

// A source whose pages are still arriving.
pub type Draft {
  format: Format,
  size: SampleCount,
  pages: List<Page> = [],
  first_layer: List<u8> = [],
}
  tested claim are_pages(@format, @pages, samples_so_far(@format, @size, @pages))
  tested claim summarizes(
    @first_layer,
    block_bits(0),
    @format,
    @pages,
    samples_so_far(@format, @size, @pages),
  )
  tested claim @first_layer.size
    == 2 * @format.bytes_per_sample
      * samples_so_far(@format, @size, @pages).ceil_div(block_size).round_up(8)

spec fn samples_so_far(format: Format, size: Int, pages: [Page]) -> Int {
  min(size, pages.size * page_size(format.bytes_per_sample))
}

pub fn Draft.new(format: Format, size: SampleCount) -> Draft { Draft { format, size } }

// The samples in the page that starts at `start`, apart from its overlap.
pub fn samples_in_page(format: Format, size: SampleCount, start: Size) -> Int {
  min(size - start, page_size(format.bytes_per_sample))
}

// A page is summarized as it arrives, while it's still in the processor's cache.
pub fn Draft.add(edit self, take page: Page) {
  count = samples_in_page(@format, @size, @pages.size * page_size(@format.bytes_per_sample))
  if count <= 0 or page.size != (count + overlap) * @format.bytes_per_sample {
    panic("a page is the wrong size")
  }

  match @format {
    :s16 => summarize_samples<2>(page.value, count, edit @first_layer)
    :s24 => summarize_samples<3>(page.value, count, edit @first_layer)
    :s32 => summarize_samples<4>(page.value, count, edit @first_layer)
  }

  @pages.push(page)
}

pub fn Draft.finish(take self) -> Source {
  require @pages.size == @size.ceil_div(page_size(@format.bytes_per_sample))

  Draft { format, size, pages, first_layer } = take self
  var layers: List<List<u8>> = [first_layer], count = size.ceil_div(block_size)
  layers[0].grow_by(summary.padding, 0)
  while count > fan_out {
    below = layers[layers.size - 1]
    layers.push(match format {
      :s16 => summarize_layer<2>(below, count)
      :s24 => summarize_layer<3>(below, count)
      :s32 => summarize_layer<4>(below, count)
    })

    count = count.ceil_div(fan_out)
  }

  Source { format, size, pages, layers }
}

pub fn Source.sample(self, index: Size) -> i32 {
  size = page_size(@format.bytes_per_sample)
  @format.sample_at(@pages[index / size].value, index % size)
}

// A sample as the workstation sent it.
pub spec fn Source.sample_at(self, index: Int) -> Int { sample_in(@format, @pages, index) }

spec fn sample_in(format: Format, pages: [Page], index: Int) -> Int {
  size = page_size(format.bytes_per_sample)
  page = pages.get(index / size) else return 0
  number_at(format, page.value, index % size)
}

spec fn number_at(format: Format, bytes: [u8], index: Int) -> Int {
  start = index * format.bytes_per_sample
  match format {
    :s16 => i16.wrap(bytes.le16(start) else 0)
    :s24 => Int(i8.wrap(bytes.get(start + 2) else 0)) * 65_536 + Int(bytes.le16(start) else 0)
    :s32 => i32.wrap(bytes.le32(start) else 0)
  }
}
