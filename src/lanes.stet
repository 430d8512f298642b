// Rows of numbers that each fill a vector of 64 bytes. Call these from a `simd fn`.

pub const width = 16

// Swaps a square's rows with its columns.
pub inline fn transposed<T: Plain>(rows: [[T; width]; width]) -> [[T; width]; width] {
  claim every i in 0..width {
    every k in 0..width { identical(result[i][k], rows[k][i]) }
  }

  zipped(zipped(zipped(zipped(rows))))
}

// Interleaves each row in the top half with the one that's half a square below it.
inline fn zipped<T: Plain>(rows: [[T; width]; width]) -> [[T; width]; width] {
  claim every i in 0..width {
    every k in 0..width {
      identical(result[i][k], rows[i / 2 + k % 2 * 8][i % 2 * 8 + k / 2])
    }
  }

  var out = rows
  for i in 0..width / 2 {
    for half in 0..2 {
      for k in 0..width {
        from = half * (width / 2) + k / 2
        out[2 * i + half][k] = if k % 2 == 0 { rows[i][from] } else { rows[i + width / 2][from] }
      }
    }
  }

  out
}
