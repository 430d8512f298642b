// Many racks of a zone fail alike, and are mended.

import racksensors { Breakaway, Watch }
import random

import ./row { Row, first_racks, listing, show, watch_after }

fn show_hot(edit watch: Watch, width: Size, hot: [Int]) -> List<Breakaway> {
  show(edit watch, Row(width).warmed_all(hot))
}

fn listings(hot: [Int]) -> List<Breakaway> { hot.sorted().map(rack => listing(rack, 0)) }

test "once a wide failure is mostly mended, the racks that are still hot are listed" {
  left = each(3, 4)
  var watch = watch_after(2)
  for window in 2..=40 {
    hot = first_racks(max(14 - window, left))
    listed = show_hot(edit watch, 16, hot)
    if window >= 13 { expect listed == listings(hot) }
  }
}

test "nobody is listed when the whole row is hot, and the sound racks are when most of it is" {
  var watch = watch_after(2)
  sound_quarter = [12, 13, 14, 15].map(rack => listing(rack, 0, deviation: -400))
  for hot in [16, 0, 12, 0] {
    expected = if hot == 12 { sound_quarter } else { List<Breakaway>() }
    expect show_hot(edit watch, 16, first_racks(hot)) == expected
    expect watch.unchecked() == []
  }
}

test "a fault that's there from the start is learned as usual, until the rack is forgotten" {
  var watch = watch_after(3, Row().warmed(3).sensors)
  for _ in 3..=4 {
    expect show(edit watch, Row()) == [listing(3, 0, deviation: -400)]
  }

  watch.forget(3)
  for _ in 5..=6 { expect show(edit watch, Row()) == [] }
  expect show(edit watch, Row().warmed(3)) == [listing(3, 0)]
}

// Racks fail and are mended in any order and number, until at most a quarter are left hot.
data History {
  width: Int where 8 <= it <= 40,
  counts: List<u8> where it.size <= 6,
  is_gradual: Bool,
  seed: u32,
}

// Returns which racks are hot in each window. The last have the same ones three times.
fn History.windows(self) -> List<List<Int>> {
  var rng = random.new(@seed), order = first_racks(@width), windows = List<List<Int>>(), count = 0
  rng.shuffle(edit order)
  left = @width / 4 - rng.below(2)
  for each in @counts {
    if rng.below(3) == 0 { rng.shuffle(edit order) }
    count = @width - each % @width
    windows.push(copy order[..count])
  }

  while @is_gradual and count > left {
    count -= 1 + rng.below(2)
    windows.push(copy order[..max(count, left)])
  }

  windows + List.filled(3, copy order[..left])
}

test "whatever failed before, just the hot racks are listed once three quarters are sound" (
  history: History,
) {
  set_time_limit(120s)
  var watch = watch_after(2, Row(history.width).sensors)
  var listed = List<Breakaway>()
  var hot = List<Int>()
  for each in history.windows() {
    hot = each
    listed = show_hot(edit watch, history.width, hot)
  }

  expect listed == listings(hot)
}

test "racks that fail one by one stay listed while under seven in ten have" {
  var watch = watch_after(2)
  for count in 1..=11 {
    expect show_hot(edit watch, 16, first_racks(count)) == listings(first_racks(count))
  }
}

test "a hot rack stays listed while its companions are hot too, and after" {
  var watch = watch_after(2, Row(64).sensors)
  companions = watch.companions(0)
  expect companions.size == 5
  for window in 2..=9 {
    hot: List<Int> = match window {
      3..=6 => [0] + companions
      9 => []
      else => [0]
    }

    expect show_hot(edit watch, 64, hot) == listings(hot)
  }
}

// A fault spreads from a listed rack to its companions and then to theirs, and stops within a
// quarter of the zone. Racks may move by different amounts, and some may fall silent.
data Spread {
  width: Int where 24 <= it <= 64,
  heat: Int where 150 <= it <= 400,
  has_gains: Bool,
  silent: Int where 0 <= it <= 4,
  seed: u32,
}

test "while three quarters of a zone are sound, a listed rack that's as hot stays listed" (
  spread: Spread,
) {
  set_time_limit(120s)
  var rng = random.new(spread.seed), gains = List<Int>()
  for _ in 0..spread.width {
    gains.push(if spread.has_gains { 7 + rng.below(7) } else { 10 })
  }

  sound = Row.with_gains(gains)
  var watch = watch_after(2, sound.sensors)

  var order = [rng.below(spread.width)] + List<Int>()
  for i in 0..spread.width / 4 {
    for rack in watch.companions(order[i]) { order.push_unique(rack) }
    if order.size > spread.width / 4 { break }
  }

  for window in 0..5 {
    hot = order.first_items(if window % 4 == 0 { 1 } else { 6 + rng.below(spread.width / 4 - 5) })
    var row = sound.warmed_all(hot, heat: i32(spread.heat))
    for _ in 0..if window == 0 { 0 } else { spread.silent } {
      row = row.without(rng.below(spread.width))
    }

    // With gains, it can part from its failed companions, and is then measured against those.
    [found] = show(edit watch, row).filter(each => each.rack == order[0]) else panic("it's listed")
    expect spread.has_gains or found.deviation == spread.heat
  }
}

test "a rack that's listed doesn't have its new companions confirmed, though it parted from none" {
  var watch = watch_after(2, Row(64).sensors)
  companions = watch.companions(0)

  // It takes on a stand-in just before it fails, and then keeps in step with them all.
  expect show(edit watch, Row(64).without(companions[0])) == []
  var probe = copy watch
  expect show(edit probe, Row(64).without(companions[0])) == []
  hot = [0] + probe.companions(0)
  expect hot.size == 7

  expect show_hot(edit watch, 64, hot) == listings(hot)
  expect watch.companions(0) == companions
}
