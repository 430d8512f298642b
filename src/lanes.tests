test "a transposed square has its rows as columns" (square: [[i32; width]; width]) {
  turned = transposed(square)
  for row in 0..width {
    for column in 0..width { expect turned[row][column] == square[column][row] }
  }
}
