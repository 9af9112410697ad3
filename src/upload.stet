// Receives a source's samples.
//
// A connection has a heap of its own, and whatever it freezes is copied out of that. So each page
// is filled inside a shared value instead, where the socket is read straight into its final place.
import cores
import net
import tasks
import server/listener { Connection, EndReason }
import ./crew { Crew }
import ./memory { Memory }
import ./pcm { Format }
import ./refusal { Refusal }
import ./source { Draft, Page, SampleCount, Source, overlap, page_size, samples_in_page }
import ./storage { await_room_or_release }

// The blank pages that an upload orders at a time. It's about one of the system's huge pages.
const blanks_per_order = 6

const max_quick_samples = 1 << 25  // Their summaries are finished in about a millisecond.

// Summaries are a 28th of the samples' size. Finishing them takes three copies, and the first grows
// by doubling.
fn bytes_for_layers(sample_bytes: Size) -> Size { sample_bytes / 7 }

pub shared port Intake = OpenPages { begin, open, add, receive, close, end }

// The page that each upload is filling. A panic in one of these methods would end the server, so
// they do nothing for a key that they don't know.
pub type OpenPages { pages: Map<Int, List<u8>> = Map(), last_key: Int = 0 }

pub fn OpenPages.new() -> OpenPages { OpenPages {} }

// However a connection ends, the pages that it hadn't filled are freed.
unique type Upload { key: Int } cleanup Intake.end(key)

fn OpenPages.begin(edit self) -> Upload {
  @last_key +%= 1
  Upload { key: @last_key }
}

fn OpenPages.open(edit self, key: Int, size: Size, is_full_size: Bool) {
  var page = if is_full_size { Crew.take_blank(key) } else { List<u8>() }
  page.reserve_exact(size)
  @pages[key] = page
}

fn OpenPages.add(edit self, key: Int, bytes: [u8]) {
  if edit @pages.get(key) is some(page) { page.extend(bytes) }
}

// Adds what has already arrived, and returns its size. An ending is left for the connection to
// find.
fn OpenPages.receive(edit self, key: Int, socket: net.ConnId, max_bytes: Int) -> Int {
  edit page = @pages.get(key) else return 0
  if Net.read_some(socket, edit page, max_bytes) is :ok(size) { size } else { 0 }
}

fn OpenPages.close(edit self, key: Int, size: Size) -> Page {
  var page = @pages.swap_remove(key) else List<u8>()
  page.grow_to(size, 0)
  Frozen.of(page)
}

fn OpenPages.end(edit self, key: Int) {
  @pages.swap_remove(key)
  Crew.cancel_blanks(key)
}

// Memory is only taken as samples arrive, and a few pages ahead. If they don't fit, the rest are
// still read, so that the next request can be.
pub fn read_source(
  edit connection: Connection,
  format: Format,
  count: SampleCount,
) -> Frozen<Source> fails EndReason | Refusal {
  width = format.bytes_per_sample
  upload = Intake.begin()
  room = Memory.open(:storing)
  var draft = Draft(format, count), read_ahead = List<u8>(), ordered = 1
  for start in 0..count by page_size(width) {
    left = (count - start) * width - read_ahead.size
    to_come = left + bytes_for_layers(left)
    await_room_or_release(room, bytes_for_layers(start * width), to_come) catch refusal {
      draft = Draft(format, count)
      Intake.end(upload.key)
      skip(edit connection, left)
      fail refusal
    }

    number = start / page_size(width)
    if number >= 1 and ordered < min(number + 2 * blanks_per_order, count / page_size(width)) {
      more = min(blanks_per_order, count / page_size(width) - ordered)
      Crew.order_blanks(upload.key, (page_size(width) + overlap) * width, u8(more))
      ordered += more
    }

    own_bytes = samples_in_page(format, count, start) * width
    wanted = min(left, (page_size(width) + overlap) * width - read_ahead.size)
    size = own_bytes + overlap * width
    Intake.open(upload.key, size, own_bytes == page_size(width) * width)
    Intake.add(upload.key, read_ahead)
    fill(edit connection, upload, wanted)
    page = Intake.close(upload.key, size)
    read_ahead = copy page[own_bytes..read_ahead.size + wanted]
    draft.add(page)
    _ = tasks.yield_now()
  }

  // Freezing copies the summaries, which for hours of sound would hold up the other clients.
  if count > max_quick_samples
      and cores.compute(() => Frozen.of((copy draft).finish())) is some(source) {
    return source
  }

  Frozen.of(draft.finish())
}

// Adds `wanted` bytes of input to the upload's page.
fn fill(edit connection: Connection, upload: Upload, wanted: Int) fails EndReason {
  var left = wanted
  while left > 0 {
    if connection.buffered_size() > 0 {
      bytes = connection.buffered().first_items(left)
      Intake.add(upload.key, bytes)
      left -= bytes.size
      connection.skip(bytes.size)
    } else {
      received = Intake.receive(upload.key, connection.socket, left)
      left -= received

      // All waiting is the connection's, so that its time limits and its shutdown apply.
      if received == 0 { connection.fill_buffer() }
    }
  }
}

fn skip(edit connection: Connection, size: Int) fails EndReason {
  var left = size
  while left > 0 { left -= connection.read_some(left).size }
}
