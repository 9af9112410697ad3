import runtime

test "the ledger's totals are those of the rooms that are open" (changes: List<(Bool, Use, u16?)>) {
  var ledger = Ledger {}, held = Map<(Bool, Use), Int>()
  for (is_second, use, size) in changes {
    key = 3 * Int(is_second) + Int(use)
    if size is some(bytes) {
      expect ledger.set(key, use, bytes) == (held.get((is_second, use)) else 0)
    } else {
      ledger.close(key)
    }

    held[(is_second, use)] = size else 0
    expect ledger.total() == held.values().sum()
    expect ledger.kept()
      == held.map(((_, own), bytes) => if own is :drawing { 0 } else { bytes }).sum()
    largest = ledger.largest()
    for connection in [false, true] {
      expect Use.all.sum(own => held.get((connection, own)) else 0)
        <= largest.storing + largest.watching + largest.drawing
    }
  }
}

test "a full server has room to draw, but less for everyone while one connection is large" {
  runtime.simulate_memory_shortage(true)
  limit = runtime.read(:memory_limit) else panic("a shortage has a limit")
  (watcher, drawer) = (Memory.open(:watching), Memory.open(:drawing))
  expect watcher.grow_to(1, :storage) fails :full
  expect not has_plenty()
  expect drawer.grow_to(limit / 2000, :ordinary_drawing) succeeds

  // At 79%, the runtime lets a connection have an eighth of what's left below 87.5%.
  expect drawer.grow_to(limit / 100, :ordinary_drawing) fails :full
  expect Memory.total() == limit / 2000
  watcher.set(limit / 100)
  expect drawer.grow_to(limit / 2000 + 1, :ordinary_drawing) fails :full
}

// How full everything together may make a server, to the nearest percent.
fn fullest(need: Need, limit: Int) -> Int {
  var percent = 0
  while leaves_spare(need, limit * (2 * percent + 1) / 200, limit) { percent += 1 }
  percent
}

test "requests stop where README.md says that they do" {
  limit = 256 << 20
  expect fullest(:heavy_drawing, limit) == 78 and fullest(:ordinary_drawing, limit) == 80
  expect Need.all.map(need => fullest(need, 32 << 20)) == [63, 66, 66, 68]

  upload = Memory.open(:storing)
  upload.set(limit / 8)
  expect fullest(:ordinary_drawing, limit) < 74
  upload.set(0)

  watcher = Memory.open(:watching)
  watcher.set(limit / 64)
  expect Need.all.map(need => fullest(need, limit)) == [64, 67, 67, 69]
}
