// Once most of a set is gone, few splits have a value that's still in it. A sieve looks up a whole
// run's values in the set with a few vector shuffles, and only the hits are handled one by one.
part of xors

pub const most_sieved_runs = 32

// Scratch space, with a bit for each split of each run. It's all 0 between calls.
pub type Hits = [u64; most_sieved_runs]

// The values to look for, with how many there are and on how many pages.
pub type Sieve {
  pub readonly sought: Missing,
  pub readonly size: Size,
  pub readonly pages: Size,
  mesh: Mesh,
}

// Where the sought values are. The first two are quicker, but only tell eight pages apart.
type Mesh = half_page | first_pages(Size) | any_pages

// `width` is a power of two that's above every part's value.
pub fn Sieve.new(take sought: Missing, width: Size) -> Sieve {
  end = sought.start + 8 * ((sought.bytes.find_last_where(byte => byte != 0) else -1) + 1)
  mesh: Mesh = if sought.start > 0 or sought.bytes.is_empty() or width > 8 * page_size {
    :any_pages
  } else if width <= page_size / 2 {
    :half_page
  } else {
    :first_pages(end.ceil_div(page_size))
  }

  size = sought.bytes.sum(byte => byte.count_ones())
  pages = sought.bytes.chunks(page_bytes).filter(page => page.any(byte => byte != 0)).size
  Sieve { sought, size, pages, mesh }
}

// Removes each sought value that a split in the runs has. The set has the same pages as the sieve.
pub inline fn Parts.sift(
  self,
  rest: Matches,
  runs: [u16],
  sieve: Sieve,
  edit hits: Hits,
  edit set: Missing,
) {
  sought = sieve.sought.bytes
  match sieve.mesh {
    :half_page => sift_first<64, 1>(self, rest, runs, sought, edit hits, edit set.bytes)
    :first_pages(1) => sift_first<128, 1>(self, rest, runs, sought, edit hits, edit set.bytes)
    :first_pages(2) => sift_first<128, 2>(self, rest, runs, sought, edit hits, edit set.bytes)
    :first_pages(3) => sift_first<128, 3>(self, rest, runs, sought, edit hits, edit set.bytes)
    :first_pages(4) => sift_first<128, 4>(self, rest, runs, sought, edit hits, edit set.bytes)
    :first_pages(5) => sift_first<128, 5>(self, rest, runs, sought, edit hits, edit set.bytes)
    :first_pages(6) => sift_first<128, 6>(self, rest, runs, sought, edit hits, edit set.bytes)
    :first_pages(7) => sift_first<128, 7>(self, rest, runs, sought, edit hits, edit set.bytes)
    :first_pages(8) => sift_first<128, 8>(self, rest, runs, sought, edit hits, edit set.bytes)
    else => sift_any(self, rest, runs, sought, edit hits, edit set)
  }
}

// For each of the first pages, a table from `bits` to a value's bit, or to 0 on other pages.
const bit_tables: List<[u8; 64]> = List.filled_by(8, page => bit_table(page))
const any_page_bits: [u8; 8] = [1, 2, 4, 8, 16, 32, 64, 128]

fn bit_table(page: Size) -> [u8; 64] {
  var table = [u8(0); 64]
  for bit in 0..8 { table[8 * page + bit] = u8(1) << bit }
  table
}

inline fn xor_run(codes: Pairs<u8>, run: Size) -> [u8; run_size] {
  small = codes.small[run..run + run_size]
  large = codes.large[run..run + run_size]
  var row = [u8(0); run_size]
  for k in 0..run_size { row[k] = small[k] ^ large[k] }
  row
}

// Looks in the first `n` pages, or in the first `size` bytes of one.
simd fn sift_first<size, n>(
  parts: Parts,
  rest: Matches,
  runs: [u16],
  sought: [u8],
  edit hits: Hits,
  edit set: [u8],
) {
  require runs.size <= most_sieved_runs, sought.size >= size * n, set.size >= size * n

  var tables = [[u8(0); size]; n], left = [u8(0); 64]
  for page in 0..n {
    for k in 0..size {
      tables[page][k] = set[page * size + k] & sought[page * size + k]
    }
  }

  for row in 0..size * n / 64 {
    for k in 0..64 { left[k] |= set[64 * row + k] & sought[64 * row + k] }
  }

  if missing.nonzero_bytes(left) == 0 { return }

  byte_codes = parts.bytes(rest)
  bit_codes = parts.bits(rest)
  var selectors = [[u8(0); 64]; n]
  for page in 0..n { selectors[page] = bit_tables[page] }

  for at, run in runs {
    (bytes, bits) = (xor_run(byte_codes, run), xor_run(bit_codes, run))
    var found = [u8(0); 64]
    for page in 0..n {
      for k in 0..64 {
        found[k] |= tables[page][Int(bytes[k] & u8(size - 1))] & selectors[page][Int(bits[k] & 63)]
      }
    }

    hits[at] = missing.nonzero_bytes(found)
  }

  edit first_pages = set[..size * n]
  for_each_hit(runs, edit hits, split => {
    var byte: Size = byte_codes.small[split] ^ byte_codes.large[split]
    bit = bit_codes.small[split] ^ bit_codes.large[split]
    if n > 1 { byte += Int(bit / 8) * page_bytes }
    first_pages[byte] &= other_bits[bit]
  })
}

const other_bits = other_bits_table()

fn other_bits_table() -> [u8; 256] {
  var table = [u8(0); 256]
  for bits in 0..256 { table[bits] = ~any_page_bits[bits % 8] }
  table
}

// Makes a pass over the runs for each page that has anything left to find.
simd fn sift_any(
  parts: Parts,
  rest: Matches,
  runs: [u16],
  sought: [u8],
  edit hits: Hits,
  edit set: Missing,
) {
  require runs.size <= most_sieved_runs

  byte_codes = parts.bytes(rest)
  bit_codes = parts.bits(rest)
  for start in 0..sought.size by page_bytes {
    (ours, wanted) = (set.bytes[start..][..page_bytes], sought[start..][..page_bytes])
    if masks.bitmask_x64(k => ((ours[k] & wanted[k]) | (ours[k + 64] & wanted[k + 64])) != 0) == 0 {
      continue
    }

    var table = [u8(0); page_bytes]
    for k in 0..page_bytes { table[k] = ours[k] & wanted[k] }
    first = u16(set.start + 8 * start)
    (first_byte, first_bit) = (byte_code(first), bit_code(first))
    for at, run in runs {
      (bytes, bits) = (xor_run(byte_codes, run), xor_run(bit_codes, run))
      var found = [u8(0); 64]
      for k in 0..64 {
        found[k] = table[Int(bytes[k] & 127)] & any_page_bits[Int(bits[k] & 7)]
      }

      on_page = masks.bitmask_x64(
        k => (((bytes[k] ^ first_byte) & 0x80) | ((bits[k] ^ first_bit) & 0xf8)) == 0
      )
      hits[at] |= missing.nonzero_bytes(found) & on_page
    }
  }

  values = parts.values(rest)
  for_each_hit(runs, edit hits, split => set.remove(values.small[split] ^ values.large[split]))
}

// Takes the first hit of every run, then the second, and so on. A loop over each run's hits in turn
// would mispredict its end for nearly every run.
inline fn for_each_hit(runs: [u16], edit hits: Hits, handle: fn(Size)) {
  var busy = runs_with_hits(hits)
  while busy != 0 {
    while busy != 0 {
      at = busy.trailing_zeros()
      handle(Int(runs[at]) + hits[at].trailing_zeros())
      busy &= busy - 1
    }

    for row in 0..most_sieved_runs / 8 {
      for k in 0..8 { hits[8 * row + k] &= hits[8 * row + k] -% 1 }
    }

    busy = runs_with_hits(hits)
  }
}

inline fn runs_with_hits(hits: Hits) -> u64 {
  var busy: u64 = 0
  for row in 0..most_sieved_runs / 8 {
    var eight: u8 = 0
    for k in 0..8 {
      eight |= if hits[8 * row + k] != 0 { u8(1) << k } else { 0 }
    }

    busy |= u64(eight) << (8 * row)
  }

  busy
}
