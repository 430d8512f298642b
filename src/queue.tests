test "candidates come out by profit, and then by sensor" (profits: List<u8>, split: u8) {
  all = List.filled_by(profits.size, i => Candidate {
    sensor: i,
    profit: F32(profits[i] % 9) + 0.5,
  })

  var queue = Queue(all.filter(each => each.sensor * 37 % 256 < split))
  for each in all.filter(each => each.sensor * 37 % 256 >= split) { queue.push(each) }

  for each in all.sorted_by(each => -each.profit) {
    expect queue.peek() == each.sensor and queue.pop() == each.sensor
  }

  expect queue.pop() is none
}
