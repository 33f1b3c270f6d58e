// Once most of a set is gone, few splits have a value that's still in it. A sieve looks up a whole
// run's values in the set with a few vector shuffles, and only the hits are handled one by one.
part of xors

pub const most_sieved_runs = 32

// Scratch space, with a bit for each split of each run. It's all 0 between calls.
pub type Hits = [u64; most_sieved_runs]

pub spec fn are_clear(hits: Hits, from: Int) -> Bool {
  every at in max(from, 0)..most_sieved_runs { hits[at] == 0 }
}

// The values to look for, with how many there are and on how many pages.
pub type Sieve {
  pub readonly sought: Missing,
  pub readonly size: Size,
  pub readonly pages: Size,
  mesh: Mesh,
}
  claim @mesh is :any_pages or @sought.start == 0
  claim if @mesh is :first_pages(count) {
    every at in count * page_bytes..@sought.bytes.size { @sought.bytes[at] == 0 }
  }

pub spec fn Sieve.seeks(self, value: Int) -> Bool { bit_at(@sought.bytes, value - @sought.start) }

// It can only sift splits whose values are below this.
pub spec fn Sieve.capacity(self) -> Int {
  match @mesh {
    :half_page => page_size / 2
    :first_pages(_) => 8 * page_size
    :any_pages => 1 << 16
  }
}

// Where the sought values are. The first two are quicker, but only tell eight pages apart.
type Mesh = half_page | first_pages(Size) | any_pages

// `width` is a power of two that's above every part's value.
pub fn Sieve.new(take sought: Missing, width: Size) -> Sieve {
  claim result.sought == sought and result.capacity() >= min(width, 1 << 16)

  end = sought.start + 8 * ((sought.bytes.find_last_where(byte => byte != 0) else -1) + 1)
  mesh: Mesh = if sought.start > 0 or sought.bytes.is_empty() or width > 8 * page_size {
    :any_pages
  } else if width <= page_size / 2 {
    :half_page
  } else {
    :first_pages(end.ceil_div(page_size))
  }

  size = sought.bytes.sum(byte => byte.count_ones())
  pages = sought.bytes.chunks(page_bytes).filter(page => page.any(byte => byte != 0)).size
  Sieve { sought, size, pages, mesh }
}

// Removes each sought value that a split in the runs has.
pub inline fn Parts.sift(
  self,
  rest: Matches,
  runs: [u16],
  sieve: Sieve,
  edit hits: Hits,
  edit set: Missing,
) {
  proved require set.has_pages_of(sieve.sought), are_clear(hits, 0)
  proved require @can_sift(rest, runs, sieve.capacity())
  claim set.has_pages_of(old set) and are_clear(hits, 0)
  claim every value: u16 {
    set.has(value)
      == ((old set).has(value) and not (sieve.seeks(value) and @runs_have(rest, runs, value)))
  }

  sought = sieve.sought.bytes
  match sieve.mesh {
    :half_page => sift_first<64, 1>(self, rest, runs, sought, edit hits, edit set.bytes)
    :first_pages(1) => sift_first<128, 1>(self, rest, runs, sought, edit hits, edit set.bytes)
    :first_pages(2) => sift_first<128, 2>(self, rest, runs, sought, edit hits, edit set.bytes)
    :first_pages(3) => sift_first<128, 3>(self, rest, runs, sought, edit hits, edit set.bytes)
    :first_pages(4) => sift_first<128, 4>(self, rest, runs, sought, edit hits, edit set.bytes)
    :first_pages(5) => sift_first<128, 5>(self, rest, runs, sought, edit hits, edit set.bytes)
    :first_pages(6) => sift_first<128, 6>(self, rest, runs, sought, edit hits, edit set.bytes)
    :first_pages(7) => sift_first<128, 7>(self, rest, runs, sought, edit hits, edit set.bytes)
    :first_pages(8) => sift_first<128, 8>(self, rest, runs, sought, edit hits, edit set.bytes)
    else => sift_any(self, rest, runs, sought, edit hits, edit set)
  }
}

// Whether these are all real splits of the rest, with values below `capacity`.
pub spec fn Parts.can_sift(self, rest: Int, runs: [u16], capacity: Int) -> Bool {
  rest <= @last and every run in runs {
    run + run_size <= (rest - 1) / 2
      and every split in Int(run)..run + run_size { @split_value(rest, split) < capacity }
  }
}

// The value that two codes stand for.
spec fn decoded(byte: u8, bit: u8) -> Int {
  (Int(byte) / page_bytes * 32 + Int(bit) / 8) * page_size
    + Int(byte) % page_bytes * 8
    + Int(bit) % 8
}

proof fn codes_follow_xor(a: u16, b: u16) {
  claim decoded(byte_code(a) ^ byte_code(b), bit_code(a) ^ bit_code(b)) == a ^ b
}

// The codes of the two parts of each of a rest's splits.
type Codes { bytes: Pairs<u8>, bits: Pairs<u8> }

spec fn xor_at(codes: Pairs<u8>, split: Int) -> u8 {
  (codes.small.get(split) else 0) ^ (codes.large.get(split) else 0)
}

spec fn Codes.value(self, split: Int) -> Int {
  decoded(xor_at(@bytes, split), xor_at(@bits, split))
}

inline fn Parts.codes(self, rest: Matches) -> Codes {
  proved require rest <= @last
  claim every split in 0..(rest - 1) / 2 { result.value(split) == @split_value(rest, split) } by {
    codes_follow_xor(@value(split + 1), @value(rest - 1 - split))
  }

  Codes {
    bytes: @pairs(rest, code_room, @small.bytes, @large.bytes),
    bits: @pairs(rest, code_room, @small.bits, @large.bits),
  }
}

// Whether a run's hits are just its splits whose values have a bit in `wanted`, counted from
// `start`.
spec fn Codes.are_hits(self, run: Int, hits: u64, start: Int, wanted: [u8]) -> Bool {
  every k in 0..run_size { has_bit(hits, k) == bit_at(wanted, @value(run + k) - start) }
}

// The bits that two sets share.
spec fn common(set: [u8], sought: [u8]) -> [u8] {
  opaque

  require set.size == sought.size
  claim result.size == set.size
  claim every at in 0..set.size { result[at] == set[at] & sought[at] }
  claim every at in 0..8 * set.size {
    bit_at(result, at) == (bit_at(set, at) and bit_at(sought, at))
  }

  range_list(0, set.size).map(at => set[at] & sought[at])
}

// For each of the first pages, a table from `bits` to a value's bit, or to 0 on other pages.
const bit_tables: List<[u8; 64]> = List.filled_by(8, page => bit_table(page))
const any_page_bits: [u8; 8] = [1, 2, 4, 8, 16, 32, 64, 128]

fn bit_table(page: Size) -> [u8; 64] {
  var table = [u8(0); 64]
  for bit in 0..8 { table[8 * page + bit] = u8(1) << bit }
  table
}

inline fn xor_run(codes: Pairs<u8>, run: Size) -> [u8; run_size] {
  claim every k in 0..run_size { result[k] == xor_at(codes, run + k) }

  small = codes.small[run..run + run_size]
  large = codes.large[run..run + run_size]
  var row = [u8(0); run_size]
  for k in 0..run_size { row[k] = small[k] ^ large[k] }
  row
}

// Looks in the first `n` pages, or in the first `size` bytes of one.
simd fn sift_first<size, n>(
  parts: Parts,
  rest: Matches,
  runs: [u16],
  sought: [u8],
  edit hits: Hits,
  edit set: [u8],
) {
  require runs.size <= most_sieved_runs, sought.size >= size * n, set.size >= size * n
  proved require set.size == sought.size, are_clear(hits, 0)
  proved require parts.can_sift(
    rest,
    runs,
    if size == page_bytes { 8 * page_size } else { 8 * size },
  )
  claim are_clear(hits, 0)
  claim every value in 0..8 * set.size {
    bit_at(set, value)
      == (bit_at(old set, value)
        and not (value < 8 * size * n
          and bit_at(sought, value)
          and parts.runs_have(rest, runs, value)))
  }

  spec wanted = common(set, sought)[..size * n]
  var tables = [[u8(0); size]; n], left = [u8(0); 64]
  for page in 0..n {
    invariant every at in 0..page * size { tables[at / size][at % size] == wanted[at] }

    for k in 0..size {
      invariant every at in 0..page * size + k { tables[at / size][at % size] == wanted[at] }

      tables[page][k] = set[page * size + k] & sought[page * size + k]
    }
  }

  for row in 0..size * n / 64 {
    invariant every at in 0..64 * row { wanted[at] == 0 or left[at % 64] != 0 }

    for k in 0..64 { left[k] |= set[64 * row + k] & sought[64 * row + k] }
  }

  if missing.nonzero_bytes(left) == 0 { return }

  codes = parts.codes(rest)
  var selectors = [[u8(0); 64]; n]
  for page in 0..n { selectors[page] = bit_tables[page] }

  for at, run in runs {
    hits[at] = hits_in_first<size, n>(codes, run, tables, selectors, proof_only(wanted))
  }

  proof hits_are_the_splits(parts, rest, codes, runs, hits, 0, wanted)
  remove_hits<n>(codes, runs, 0, edit hits, edit set[..size * n])
}

inline fn hits_in_first<size, n>(
  codes: Codes,
  run: u16,
  tables: [[u8; size]; n],
  selectors: [[u8; 64]; n],
  wanted: ProofOnly<List<u8>>,
) -> u64 {
  proved require wanted.size == size * n
  proved require every at in 0..size * n { tables[at / size][at % size] == wanted[at] }
  proved require every page in 0..n { selectors[page] == bit_tables[page] }
  proved require every k in 0..run_size {
    codes.value(run + k) < if size == page_bytes { 8 * page_size } else { 8 * size }
  }

  claim codes.are_hits(run, result, 0, wanted)

  (bytes, bits) = (xor_run(codes.bytes, run), xor_run(codes.bits, run))
  var found = [u8(0); 64]
  for page in 0..n {
    invariant every j in 0..64 {
      (found[j] != 0) == (bits[j] / 8 < page and bit_at(wanted, decoded(bytes[j], bits[j])))
    }

    for k in 0..64 {
      invariant every j in 0..64 {
        (found[j] != 0)
          == (bits[j] / 8 < page + Int(j < k) and bit_at(wanted, decoded(bytes[j], bits[j])))
      }

      prove decoded(bytes[k], bits[k]) == codes.value(run + k)
      prove bytes[k] < size and bits[k] < 64
      prove tables[page][Int(bytes[k] & u8(size - 1))] == wanted[page * size + bytes[k]]
      proof selects_its_bit(wanted[page * size + bytes[k]], page, bits[k])
      found[k] |= tables[page][Int(bytes[k] & u8(size - 1))] & selectors[page][Int(bits[k] & 63)]
    }
  }

  missing.nonzero_bytes(found)
}

proof fn selects_its_bit(byte: u8, page: Int, bits: u8) {
  require 0 <= page < 8, bits < 64
  claim ((byte & bit_tables[page][Int(bits & 63)]) != 0)
    == (bits / 8 == page and has_bit(byte, bits % 8))
}

const other_bits = other_bits_table()

fn other_bits_table() -> [u8; 256] {
  var table = [u8(0); 256]
  for bits in 0..256 { table[bits] = ~any_page_bits[bits % 8] }
  table
}

// Makes a pass over the runs for each page that has anything left to find.
simd fn sift_any(
  parts: Parts,
  rest: Matches,
  runs: [u16],
  sought: [u8],
  edit hits: Hits,
  edit set: Missing,
) {
  require runs.size <= most_sieved_runs
  proved require set.bytes.size == sought.size,
    are_clear(hits, 0),
    parts.can_sift(rest, runs, 1 << 16)
  claim set.has_pages_of(old set) and are_clear(hits, 0)
  claim every value: u16 {
    set.has(value)
      == ((old set).has(value)
        and not (bit_at(sought, value - set.start) and parts.runs_have(rest, runs, value)))
  }

  spec left = common(set.bytes, sought)
  codes = parts.codes(rest)
  for page in 0..sought.size / page_bytes {
    invariant every at in 0..runs.size {
      codes.are_hits(runs[at], hits[at], set.start, left[..page * page_bytes])
    }

    start = page * page_bytes
    (ours, wanted) = (set.bytes[start..][..page_bytes], sought[start..][..page_bytes])
    if masks.bitmask_x64(k => ((ours[k] & wanted[k]) | (ours[k + 64] & wanted[k + 64])) != 0) == 0 {
      continue
    }

    var table = [u8(0); page_bytes]
    for k in 0..page_bytes { table[k] = ours[k] & wanted[k] }
    prove table == left[start..start + page_bytes]
    first = u16(set.start + 8 * start)
    for at, run in runs {
      invariant every done in 0..at {
        codes.are_hits(runs[done], hits[done], set.start, left[..start + page_bytes])
      }

      more = hits_on_page(codes, run, first, table)
      proof hits_add_up(codes, run, hits[at], more, set.start, left, start)
      hits[at] |= more
    }
  }

  proof hits_are_the_splits(parts, rest, codes, runs, hits, set.start, left)
  remove_hits<64>(codes, runs, set.start, edit hits, edit set.bytes)
}

inline fn hits_on_page(codes: Codes, run: u16, first: u16, table: [u8; page_bytes]) -> u64 {
  proved require first % page_size == 0
  claim codes.are_hits(run, result, first, table)

  (first_byte, first_bit) = (byte_code(first), bit_code(first))
  (bytes, bits) = (xor_run(codes.bytes, run), xor_run(codes.bits, run))
  var found = [u8(0); 64]
  for k in 0..64 {
    found[k] = table[Int(bytes[k] & 127)] & any_page_bits[Int(bits[k] & 7)]
  }

  on_page =
    masks.bitmask_x64(k => (((bytes[k] ^ first_byte) & 0x80) | ((bits[k] ^ first_bit) & 0xf8)) == 0)
  in_table = missing.nonzero_bytes(found)
  prove every k in 0..64 {
    has_bit(in_table & on_page, k) == bit_at(table, decoded(bytes[k], bits[k]) - first)
  } by {
    tells_its_page(bytes[k], bits[k], first)
    prove (found[k] != 0) == has_bit(table[bytes[k] % 128], bits[k] % 8)
  }

  in_table & on_page
}

proof fn tells_its_page(byte: u8, bit: u8, first: u16) {
  require first % page_size == 0
  claim ((((byte ^ byte_code(first)) & 0x80) | ((bit ^ bit_code(first)) & 0xf8)) == 0)
    == (0 <= decoded(byte, bit) - first < page_size)
}

proof fn hits_add_up(
  codes: Codes,
  run: Int,
  hits: u64,
  more: u64,
  start: Int,
  wanted: [u8],
  done: Int,
) {
  require 0 <= done <= wanted.size - page_bytes, codes.are_hits(run, hits, start, wanted[..done])
  require codes.are_hits(run, more, start + 8 * done, wanted[done..done + page_bytes])
  claim codes.are_hits(run, hits | more, start, wanted[..done + page_bytes])
}

spec fn Codes.hits_have(self, runs: [u16], hits: Hits, value: Int) -> Bool {
  any at in 0..min(runs.size, most_sieved_runs) {
    any k in 0..run_size { has_bit(hits[at], k) and @value(runs[at] + k) == value }
  }
}

proof fn hits_are_the_splits(
  parts: Parts,
  rest: Int,
  codes: Codes,
  runs: [u16],
  hits: Hits,
  start: Int,
  wanted: [u8],
) {
  require runs.size <= most_sieved_runs, parts.can_sift(rest, runs, 1 << 16)
  require every split in 0..(rest - 1) / 2 { codes.value(split) == parts.split_value(rest, split) }
  require every at in 0..runs.size { codes.are_hits(runs[at], hits[at], start, wanted) }
  claim every value in 0..1 << 16 {
    codes.hits_have(runs, hits, value)
      == (bit_at(wanted, value - start) and parts.runs_have(rest, runs, value))
  }
}

// Takes the first hit of every run, then the second, and so on. A loop over each run's hits in turn
// would mispredict its end for nearly every run.
inline fn remove_hits<pages>(
  codes: Codes,
  runs: [u16],
  start: Size,
  edit hits: Hits,
  edit set: [u8],
) {
  proved require runs.size <= most_sieved_runs, are_clear(hits, runs.size), start % 8 == 0
  proved require every at in 0..runs.size {
    every k in 0..run_size {
      if has_bit(hits[at], k) { codes.value(runs[at] + k) < pages * page_size }
    }
  }

  claim are_clear(hits, 0)
  claim every bit in 0..8 * set.size {
    bit_at(set, bit) == (bit_at(old set, bit) and not codes.hits_have(runs, old hits, start + bit))
  }

  var busy = runs_with_hits(hits)
  while busy != 0 {
    invariant every at in 0..64 {
      has_bit(busy, at) == (at < most_sieved_runs and hits[at] != 0)
    }

    invariant are_clear(hits, runs.size)
    invariant codes.only_hits_are_gone(runs, old hits, start, old set, set)
    invariant every at in 0..runs.size {
      every k in 0..run_size {
        has_bit(hits[at], k) == has_bit((old hits)[at], k)
          or not (has_bit(hits[at], k) or bit_at(set, codes.value(runs[at] + k) - start))
      }
    }

    spec before = set
    while busy != 0 {
      invariant every at in 0..64 {
        if has_bit(busy, at) { at < runs.size and hits[at] != 0 }
      }

      invariant codes.only_hits_are_gone(runs, old hits, start, before, set)
      invariant every at in 0..runs.size {
        hits[at] == 0
          or has_bit(busy, at)
          or not bit_at(set, codes.value(runs[at] + masks.first_set_bit(hits[at])) - start)
      }

      at = masks.first_set_bit(busy)
      remove_split<pages>(codes, Int(runs[at]) + masks.first_set_bit(hits[at]), start, edit set)
      busy = masks.clear_first_set_bit(busy)
    }

    drop_first_hits(edit hits)
    busy = runs_with_hits(hits)
  }
}

spec fn Codes.only_hits_are_gone(
  self,
  runs: [u16],
  hits: Hits,
  start: Int,
  before: [u8],
  after: [u8],
) -> Bool {
  every bit in 0..8 * before.size {
    bit_at(after, bit) == bit_at(before, bit)
      or (bit_at(before, bit) and @hits_have(runs, hits, start + bit))
  }
}

// The fewer pages that the value can be on, the less of its codes has to be read.
inline fn remove_split<pages>(codes: Codes, split: Size, start: Size, edit set: [u8]) {
  proved require codes.value(split) < pages * page_size, start % 8 == 0
  claim every at in 0..8 * set.size {
    bit_at(set, at) == (bit_at(old set, at) and start + at != codes.value(split))
  }

  var byte: Size = codes.bytes.small[split] ^ codes.bytes.large[split]
  bit = codes.bits.small[split] ^ codes.bits.large[split]
  if pages > 32 { byte += byte / page_bytes * 31 * page_bytes }
  if pages > 1 { byte += Int(bit / 8) * page_bytes }
  proof clears_its_bit(set.get(byte - start / 8) else 0, bit)
  set[byte - start / 8] &= other_bits[bit]
}

proof fn clears_its_bit(byte: u8, bits: u8) {
  claim every k in 0..8 {
    has_bit(byte & other_bits[bits], k) == (has_bit(byte, k) and k != bits % 8)
  }
}

inline fn drop_first_hits(edit hits: Hits) {
  claim every at in 0..most_sieved_runs { hits[at] == masks.clear_first_set_bit((old hits)[at]) }

  for row in 0..most_sieved_runs / 8 {
    for k in 0..8 { hits[8 * row + k] &= hits[8 * row + k] -% 1 }
  }
}

inline fn runs_with_hits(hits: Hits) -> u64 {
  claim every at in 0..64 {
    has_bit(result, at) == (at < most_sieved_runs and hits[at] != 0)
  }

  var busy: u64 = 0
  for row in 0..most_sieved_runs / 8 {
    var eight: u8 = 0
    for k in 0..8 {
      eight |= if hits[8 * row + k] != 0 { u8(1) << k } else { 0 }
    }

    busy |= u64(eight) << (8 * row)
  }

  busy
}
