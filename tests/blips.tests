// A few bad readings while the watch learns mustn't get a rack listed later.

import ./row { Row, listing, new_watch, show }

// Every rack reads 300 more from halfway through.
fn risen(take row: Row) -> Row {
  var sensors = take row.sensors
  for edit series in sensors {
    for edit reading in series.readings[120..] { reading += 300 }
  }

  Row { sensors }
}

fn with_stray(take row: Row, at: Size) -> Row {
  var sensors = take row.sensors
  sensors[3].readings[at] = 8500
  Row { sensors }
}

test "a stray reading or an open door in calm air gets no rack listed when the zone warms" {
  calm = Row(gain: 2)
  first = if each(true, false) { with_stray(calm, 8) } else { calm.warmed(3, 0, 4) }
  var watch = new_watch()
  for row in [first, calm, calm, risen(calm)] { expect show(edit watch, row) == [] }
}

test "wherever a stray reading falls, the rack is soon checked, and only listed if it's hot" {
  sound = Row(gain: 5)
  var watch = new_watch()
  for row in [with_stray(sound, each(0..240)), sound, sound, risen(sound)] {
    expect show(edit watch, row) == []
  }

  expect watch.unchecked() == []
  expect show(edit watch, sound.warmed(3)) == [listing(3, 0)]
}
