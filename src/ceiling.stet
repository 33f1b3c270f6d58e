// Says how large the values in a block can be, so that nothing above that has to be sought.
import ./game { Matches }
import ./model { has_split }
import ./splits { block_size }

const recent_heaps = 4096

// A number that the next block's values will probably stay below. It's the largest recent value,
// with room for the values to grow somewhat faster than they have so far.
pub simd fn guess(values: [u16]) -> Size {
  claim result > 0
  claim every heap in max(values.size - recent_heaps, 0)..values.size { values[heap] < result }

  recent = Int(largest(values.last_items(recent_heaps)))
  recent + 2 + recent * 3 * block_size / (2 * values.size + 1)
}

inline fn largest(values: [u16]) -> u16 {
  claim every value in values { value <= result }

  var found: u16 = 0
  for value in values { found = max(found, value) }
  found
}

const step = 128

// Whether a table starts with these values, and then stays below `limit` until heap `end`. The last
// few known values count as later ones, since they don't fill a step.
pub spec fn goes_on_below(table: [u16], values: [u16], limit: Int, end: Int) -> Bool {
  values.is_prefix_of(table)
    and end <= table.size
    and every heap in max(values.size - step, 0)..end { table[heap] < limit }
}

// A number that's above the value of every split of up to `rest` matches, provided that the values
// after these are below `limit`. It uses the fact that an exclusive-or is at most a sum.
pub simd fn of_splits(values: [u16], limit: Size, rest: Matches) -> Size {
  claim every table: List<u16> {
    every size in 0..rest + 1 {
      if goes_on_below(table, values, limit, size) {
        every value: u16 {
          if has_split(table, size, value) { value < result }
        }
      }
    }
  }

  var peaks = List<Size>(), peak: Size = 0
  for k in 0..rest / step + 1 {
    invariant peaks.size == k and are_peaks(peaks, values, limit)
    invariant every earlier in peaks { earlier <= peak }

    is_known = (k + 1) * step <= values.size
    peak = max(peak, if is_known { Int(largest(values[k * step..][..step])) } else { limit })
    peaks.push(peak)
  }

  var sum: Size = 0
  for k in 0..rest / 2 / step + 1 {
    invariant bounds_sums(sum, peaks, k)

    sum = max(sum, peaks[k] + peaks[peaks.size - 1 - k])
  }

  sum + 1
}

// peaks[k] covers the heaps below (k + 1) * step.
spec fn are_peaks(peaks: [Size], values: [u16], limit: Int) -> Bool {
  (every k in 0..peaks.size {
    every j in 0..k { peaks[j] <= peaks[k] }
  })
    and (every k in values.size / step..peaks.size { limit <= peaks[k] })
    and every heap in 0..min(values.size / step, peaks.size) * step {
      values[heap] <= peaks[heap / step]
    }
}

spec fn bounds_sums(sum: Int, peaks: [Size], count: Int) -> Bool {
  count <= peaks.size and every k in 0..count { peaks[k] + peaks[peaks.size - 1 - k] <= sum }
}
