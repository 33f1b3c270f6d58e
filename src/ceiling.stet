// Says how large the values in a block can be, so that nothing above that has to be sought.
import ./game { Matches }
import ./splits { block_size }

const recent_heaps = 4096

// A number that the next block's values will probably stay below. It's the largest recent value,
// with room for the values to grow somewhat faster than they have so far.
pub simd fn guess(values: [u16]) -> Size {
  recent = Int(largest(values.last_items(recent_heaps)))
  recent + 2 + recent * 3 * block_size / (2 * values.size + 1)
}

inline fn largest(values: [u16]) -> u16 {
  var found: u16 = 0
  for value in values { found = max(found, value) }
  found
}

const step = 128

// A number that's above the value of every split of up to `rest` matches, provided that the values
// after these are below `limit`. It uses the fact that an exclusive-or is at most a sum.
pub simd fn of_splits(values: [u16], limit: Size, rest: Matches) -> Size {
  var peaks = List<Size>(), peak: Size = 0  // peaks[k] covers the heaps below (k + 1) * step.
  for end in step..=rest + step by step {
    peak =
      max(peak, if end <= values.size { Int(largest(values[end - step..][..step])) } else { limit })
    peaks.push(peak)
  }

  var sum: Size = 0
  for small in 0..=rest / 2 by step {
    sum = max(sum, peaks[small / step] + peaks[(rest - small) / step])
  }

  sum + 1
}
