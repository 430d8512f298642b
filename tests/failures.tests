// Many racks of a zone fail alike, and are mended.

import racksensors { Breakaway, Watch }

import ./row { Row, listing, new_watch, show }

fn show_hot(edit watch: Watch, width: Size, hot: [Size]) -> List<Breakaway> {
  var row = Row(width)
  for rack in hot { row = row.warmed(rack) }
  show(edit watch, row)
}

fn taught_watch(width: Size) -> Watch {
  var watch = new_watch(width)
  for _ in 0..2 { expect show_hot(edit watch, width, []) == [] }
  watch
}

fn listings(hot: [Size]) -> List<Breakaway> { hot.sorted().map(rack => listing(rack, 0)) }

fn first(count: Size) -> List<Size> { List<Size>.filled_by(count, rack => rack) }

test "once a wide failure is mostly mended, the racks that are still hot are listed" {
  left = each(3, 4)
  var watch = taught_watch(16)
  for window in 2..=40 {
    hot = first(max(14 - window, left))
    listed = show_hot(edit watch, 16, hot)
    if window >= 13 { expect listed == listings(hot) }
  }
}
