// The values that some collection of moves doesn't reach, as a set of bits.
import masks

// Sets come in pages of this many values, which is the most that a vector can look up in one step.
pub const page_size = 1024
pub const page_bytes = page_size / 8

// Bit k stands for the value `start + k`. Nothing below `start` is missing, and everything past the
// last byte is.
pub data Missing { start: Size = 0, bytes: List<u8> = [] }
  where start % page_size == 0
    and bytes.size % page_bytes == 0
    and start + 8 * bytes.size <= 1 << 16

pub fn Missing.end(self) -> Int { @start + 8 * @bytes.size }

pub spec fn bit_at(bytes: [u8], at: Int) -> Bool {
  0 <= at < 8 * bytes.size and has_bit(bytes[at / 8], at % 8)
}

pub proof fn word_has_bits(bytes: [u8], word: Int) {
  require 0 <= word, 8 * word + 8 <= bytes.size
  claim every at in 64 * word..64 * word + 64 {
    bit_at(bytes, at) == has_bit(bytes.load_le64(8 * word), at - 64 * word)
  } by {
    loaded_word_has_bytes(bytes, 8 * word)
    byte_has_bit(bytes.load_le64(8 * word), at - 64 * word)
  }
}

proof fn byte_has_bit(word: u64, at: Int) {
  require 0 <= at < 64
  claim has_bit(word, at) == has_bit(byte_of(word, at / 8), at % 8)
}

pub spec fn Missing.has(self, value: Int) -> Bool {
  value >= @end() or bit_at(@bytes, value - @start)
}

pub spec fn Missing.is_within(self, other: Missing) -> Bool {
  every value: u16 { other.has(value) or not @has(value) }
}

pub spec fn Missing.has_pages_of(self, other: Missing) -> Bool {
  @start == other.start and @bytes.size == other.bytes.size
}

pub fn Missing.grow_to(edit self, end: Size) {
  require end % page_size == 0, @end() <= end <= 1 << 16
  claim @start == old @start and @end() == end
  claim every value: u16 { @has(value) == (old self).has(value) }

  @bytes.grow_to((end - @start) / 8, 0xff)
}

// Drops the pages that have no value below this one, so that all of their values are missing.
pub fn Missing.forget_pages_from(edit self, first: Size) {
  claim @start == old @start
  claim min(first, (old self).end()) <= @end() <= (old self).end()
  claim every value: u16 { @has(value) == ((old self).has(value) or value >= @end()) }

  @bytes.truncate(max(first - @start, 0).ceil_div(page_size) * page_bytes)
}

pub fn Missing.copy_from(edit self, other: Missing) {
  claim self == other

  @bytes.clear()
  @start = other.start
  @bytes.extend(other.bytes)
}

// A value that has no bit here is left as it is.
pub inline fn Missing.remove(edit self, value: u16) {
  claim @has_pages_of(old self)
  claim every other: u16 {
    @has(other) == ((old self).has(other) and (other != value or other >= @end()))
  }

  at = Int(value >> 3) - @start / 8
  if 0 <= at < @bytes.size { @bytes[at] &= ~(u8(1) << Int(value & 7)) }
}

// Clears the bits from this value on.
pub fn Missing.remove_from(edit self, first: Size) {
  claim @has_pages_of(old self)
  claim every value: u16 {
    @has(value) == ((old self).has(value) and not first <= value < @end())
  }

  kept = max(first - @start, 0)
  if kept >= 8 * @bytes.size { return }
  @bytes[kept / 8] &= (u8(1) << (kept % 8)) - 1
  @bytes[kept / 8 + 1..].fill(0)
}

// Keeps the values that `other` is missing too.
pub simd fn Missing.intersect(edit self, other: Missing) {
  claim @has_pages_of(old self)
  claim every value: u16 {
    if value < @end() { @has(value) == ((old self).has(value) and other.has(value)) }
  }

  from = min(max(@start, other.start), @end())
  @bytes[..(from - @start) / 8].fill(0)

  count = (min(@end(), other.end()) - from) / 8
  if count <= 0 { return }
  edit ours = @bytes[(from - @start) / 8..][..count]
  theirs = other.bytes[(from - other.start) / 8..][..count]
  for i in 0..count { ours[i] &= theirs[i] }
}

pub simd fn Missing.become_union(edit self, left: Missing, right: Missing) {
  require left.start == right.start, left.bytes.size == right.bytes.size
  claim @has_pages_of(left)
  claim every value: u16 { @has(value) == (left.has(value) or right.has(value)) }

  @copy_from(left)
  theirs = right.bytes[..@bytes.size]
  for i, edit byte in @bytes { byte |= theirs[i] }
}

// One vector's worth of a set.
pub type Row = [u8; 64]
pub const row_size = 512

// The bits of the values from `first` on, which is a multiple of `row_size`.
pub inline fn Missing.row(self, first: Size) -> Row {
  require first % row_size == 0
  claim every value in first..first + row_size { bit_at(result, value - first) == @has(value) }

  var row = [u8(0); 64]
  if first >= @end() {
    row = [u8(0xff); 64]
  } else if first >= @start {
    bytes = @bytes[(first - @start) / 8..][..64]
    for k in 0..64 { row[k] = bytes[k] }
  }

  row
}

pub inline fn nonzero_bytes(row: Row) -> u64 {
  claim every k in 0..64 { has_bit(result, k) == (row[k] != 0) }

  masks.bitmask_x64(k => row[k] != 0)
}
