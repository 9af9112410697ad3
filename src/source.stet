// A recording of one channel, as the workstation supplied it.
//
// It's kept in pages, which are summarized and frozen as they arrive. Freezing copies a value, and
// copying hours of sound at once would hold up every client and need twice the memory. The pages'
// own extents are the bottom layer of another summary.
import ./extent { Extent }
import ./summary { Layer, climb, is_extent, is_pyramid, layers_above }

pub const max_samples = 1 << 30  // That's over six hours at 48 kHz.
pub const page_size = 16 << 10

pub type Page { pub readonly samples: List<i32>, layers: List<Layer> }
  claim 1 <= @samples.size <= page_size and is_pyramid(@samples, @samples, @layers)

pub fn Page.new(take samples: List<i32>) -> Page {
  require 1 <= samples.size <= page_size
  claim result.samples == old samples

  layers = layers_above(samples, samples)
  Page { samples, layers }
}

fn Page.extent(self, from: Int, to: Int) -> Extent {
  require 0 <= from < to <= @samples.size
  claim is_extent(result, @samples, @samples, from, to)

  climb(@samples, @samples, @layers, from, to)
}

pub type Source {
  pub readonly pages: List<Frozen<Page>>,
  full_pages: Layer,  // It has an entry for each page but the last.
  layers: List<Layer>,
}
  claim @pages.size >= 1
  claim @full_pages.lows.size == @pages.size - 1 and @full_pages.highs.size == @pages.size - 1
  claim every i in 0..@pages.size - 1 {
    is_page_extent(@pages[i].value, @full_pages.lows[i], @full_pages.highs[i])
  }
  claim is_pyramid(@full_pages.lows, @full_pages.highs, @layers)

spec fn is_page_extent(page: Page, low: Int, high: Int) -> Bool {
  is_extent(Extent { low, high }, page.samples, page.samples, 0, page_size)
}

// Every page but the last has to be full.
pub fn Source.new(take pages: List<Frozen<Page>>) -> Source {
  require pages.size >= 1, every i in 0..pages.size - 1 { pages[i].samples.size == page_size }
  claim result.pages == old pages

  extents = List.filled_by(pages.size - 1, i => pages[i].extent(0, page_size))
  full_pages = Layer {
    lows: extents.map(extent => i32(extent.low)),
    highs: extents.map(extent => i32(extent.high)),
  }

  layers = layers_above(full_pages.lows, full_pages.highs)
  Source { pages, full_pages, layers }
}

pub fn Source.size(self) -> Int {
  (@pages.size - 1) * page_size + @pages[@pages.size - 1].samples.size
}

pub spec fn Source.sample_at(self, index: Int) -> Int {
  page = @pages.get(index / page_size) else return 0
  page.samples.get(index % page_size) else 0
}

pub spec fn Source.has_extent(self, extent: Extent, from: Int, to: Int) -> Bool {
  (every index in from..to { extent.low <= @sample_at(index) <= extent.high })
    and (any index in from..to { @sample_at(index) == extent.low })
    and (any index in from..to { @sample_at(index) == extent.high })
}

// The lowest and highest sample in a stretch of a source.
pub data Peaks { low: i32, high: i32 }

// Measures each stretch from `froms[i]` up to `tos[i]`.
pub fn Source.measure(self, froms: [u32], tos: [u32]) -> List<Peaks> {
  List.filled_by(froms.size, i => {
    extent = @extent(froms[i], tos[i])
    Peaks { low: i32(extent.low), high: i32(extent.high) }
  })
}

pub fn Source.extent(self, from: Int, to: Int) -> Extent {
  require 0 <= from < to <= @size()
  claim @has_extent(result, from, to)

  (first, last) = (from / page_size, (to - 1) / page_size)
  if first == last { return @extent_in_page(from, to) }

  head = @extent_in_page(from, (first + 1) * page_size)
  ends = head.union(@extent_in_page(last * page_size, to))
  if first + 1 == last { ends } else { ends.union(@extent_of_pages(first + 1, last)) }
}

fn Source.extent_in_page(self, from: Int, to: Int) -> Extent {
  require 0 <= from < to <= @size(), from / page_size == (to - 1) / page_size
  claim @has_extent(result, from, to)

  number = from / page_size
  start = number * page_size
  prove every i, sample in @pages[number].samples { @sample_at(start + i) == sample }
  @pages[number].extent(from - start, to - start)
}

fn Source.extent_of_pages(self, first: Int, end: Int) -> Extent {
  require 0 <= first < end < @pages.size
  claim @has_extent(result, first * page_size, end * page_size)

  prove every number in first..end {
    @has_extent(
      Extent { low: @full_pages.lows[number], high: @full_pages.highs[number] },
      number * page_size,
      (number + 1) * page_size,
    )
  } by {
    prove every i, sample in @pages[number].samples { @sample_at(number * page_size + i) == sample }
  }

  climb(@full_pages.lows, @full_pages.highs, @layers, first, end)
}
