// Measures how far apart two pictures are.
import ./picture { ImageId, Picture }

// A pixel is an outlier if one of its channels is off by more than `levels`.
pub data Tolerance { levels: u8 = 0, max_outliers: Size = 0 }

pub data Difference { changed_pixels: Size = 0, largest_gap: u8 = 0, is_tolerated: Bool = true }

spec fn count_outliers(a: [u8], b: [u8], pixels: Int, levels: Int) -> Int {
  if pixels <= 0 or 3 * pixels > min(a.size, b.size) { return 0 }
  is_outlier = any at in 3 * pixels - 3..3 * pixels { (Int(a[at]) - b[at]).abs() > levels }
  count_outliers(a, b, pixels - 1, levels) + if is_outlier { 1 } else { 0 }
}

pub spec fn is_within(a: Picture, b: Picture, tolerance: Tolerance) -> Bool {
  a.width == b.width
    and a.height == b.height
    and count_outliers(a.samples, b.samples, a.width * a.height, tolerance.levels)
      <= tolerance.max_outliers
}

// These are the ids of two pictures that are within tolerance. That's as much as an id can say,
// since no proof can rule out a collision of SHA-256.
pub spec fn are_close(first: ImageId, second: ImageId, tolerance: Tolerance) -> Bool {
  any a: Picture, b: Picture {
    a.has_id(first) and b.has_id(second) and is_within(a, b, tolerance)
  }
}

pub proof fn within_both_ways(a: Picture, b: Picture, tolerance: Tolerance) {
  claim is_within(a, b, tolerance) == is_within(b, a, tolerance)
}

pub proof fn within_itself(a: Picture, tolerance: Tolerance) { claim is_within(a, a, tolerance) }

// Returns none if the pictures have different shapes, which no tolerance makes up for.
pub fn measure(a: Picture, b: Picture, tolerance: Tolerance) -> Difference? {
  claim (result is not none) == (a.width == b.width and a.height == b.height)
  claim if result is some(found) { found.is_tolerated == is_within(a, b, tolerance) }

  if a.width != b.width or a.height != b.height { return none }

  var changed_pixels = 0, outliers = 0, largest_gap: u8 = 0
  for pixel in 0..a.samples.size / 3 {
    red = distance(a.samples[3 * pixel], b.samples[3 * pixel])
    green = distance(a.samples[3 * pixel + 1], b.samples[3 * pixel + 1])
    blue = distance(a.samples[3 * pixel + 2], b.samples[3 * pixel + 2])
    gap = max(red, max(green, blue))
    if gap > 0 { changed_pixels += 1 }
    if gap > tolerance.levels { outliers += 1 }
    largest_gap = max(largest_gap, gap)
  }

  Difference { changed_pixels, largest_gap, is_tolerated: outliers <= tolerance.max_outliers }
}

fn distance(a: u8, b: u8) -> u8 { max(a, b) - min(a, b) }
