fn row(pixels: [[u8; 3]]) -> Picture {
  var samples = List<u8>()
  for pixel in pixels { samples.extend(pixel) }
  Picture { width: pixels.size, height: 1, samples }
}

test "both limits are inclusive" {
  a = row([[10, 10, 10], [10, 10, 10], [0, 0, 0]])
  b = row([[10, 10, 10], [8, 12, 10], [0, 0, 255]])
  expect measure(a, b, Tolerance { levels: 2, max_outliers: 1 })
    == Difference { changed_pixels: 2, largest_gap: 255, is_tolerated: true }
  expect measure(a, b, Tolerance { levels: 1, max_outliers: 1 })?.is_tolerated == false
  expect measure(a, b, Tolerance { levels: 254, max_outliers: 0 })?.is_tolerated == false
}

test "pictures of different shapes never match" {
  wide = row([[0, 0, 0], [0, 0, 0]])
  tall = Picture { width: 1, height: 2, samples: wide.samples }
  expect measure(wide, tall, Tolerance { levels: 255, max_outliers: 2 }) is none
}

test "matches a plain count" (pairs: List<([u8; 3], [u8; 3])>, tolerance: Tolerance) {
  gaps = pairs.map(((a, b)) => [0, 1, 2].map(at => (Int(a[at]) - b[at]).abs()).max() else 0)
  expected = Difference {
    changed_pixels: gaps.count(gap => gap > 0),
    largest_gap: u8(gaps.max() else 0),
    is_tolerated: gaps.count(gap => gap > tolerance.levels) <= tolerance.max_outliers,
  }

  first = row(pairs.map(pair => pair.0))
  second = row(pairs.map(pair => pair.1))
  expect measure(first, second, tolerance) == expected
  expect measure(second, first, tolerance) == expected
}
