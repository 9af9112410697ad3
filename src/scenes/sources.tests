// Uploading sources.
import tasks
import server/scenarios { close }
import ../main { send, source_request, with_server }
import ../source { overlap, page_size }

with scenarios

test "a source's name is taken once, and a refusal leaves the connection usable" {
  with_server(() => {
    expect send("a", source_request(1, "kick", [10, 10, -3])) == "1 ok\n"
    expect send("b", source_request(1, "kick", [10]) + source_request(2, "snare", [1]))
      == "1 error source_exists\n2 ok\n"
  })
}

test "of the clients that supply a source at once, just one gets its name" {
  with_server(() => {
    request = source_request(1, "kick", [1, 2, 3])
    replies = simulate(only: [], () => tasks.map_index(3, i => send("client-{i}", request)))
    expect replies.sorted() == ["1 error source_exists\n", "1 error source_exists\n", "1 ok\n"]
  })
}

test "a source that's cut off isn't kept" {
  with_server(() => {
    expect send("a", "1 source kick s16 2\nab") == ""
    close("a")
    expect send("b", source_request(1, "kick", [1])) == "1 ok\n"
  })
}

// Samples on each side of a page's edge, and of the end of its overlap, and the last of all.
fn clicks_in(width: Int, size: Int) -> List<Int> {
  [-1, 0, overlap - 1, overlap].map(step => page_size(width) + step).filter(at => at < size - 1)
    + [size - 1]
}

test "long sources that arrive at once, in pieces, each keep their own samples in order" {
  extra = each(0, 1, overlap, overlap + 2)
  with_server(() => {
    _ = tasks.map_index(2, n => {
      (width, size) = (2 + n, page_size(2 + n) + extra)
      var samples = List.filled(width * size, u8(0))
      for at in clicks_in(width, size) { samples[width * at] = u8(5 + n) }
      expect send("client-{n}", concat([
        "1 source take-{n} s{8 * width} {size}\n",
        samples[..1001],
      ])) == ""
      expect send("client-{n}", concat([
        samples[1001..],
        "2 track t-{n} 1\ntake-{n} 0 {size} 0 {size} forward 1\n",
      ])) == "1 ok\n2 ok\n"
      expect send("client-{n}", "3 hunt t-{n} 0 {size} 0 0 1\n")
        == clicks_in(width, size).map(at => "3 overload {at} {at + 1} {5 + n} {5 + n}\n").join("")
          + "3 done\n"
    })
  })
}
