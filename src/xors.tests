import random

fn plain_set(left: [u16], right: [u16], width: Size) -> List<u32> {
  var set = List.filled(width / 32, u32(0))
  for i, item in left {
    value = Int(item ^ right[i])
    set[value / 32] |= u32(1) << (value % 32)
  }

  set
}

test "every width, and sizes around the ends of a vector and a block" {
  width = each(32, 64, 512, 65_536)
  var marks = Marks.new(), rng = random.new(1)  // One is reused, to show that it's left clean.
  for size in [2049, 0, 1, 7, 8, 9, 15, 16, 17, 63, 64, 65, 1023, 1024, 1025] {
    left = List.filled_by(size, _ => u16(rng.below(width)))
    right = List.filled_by(size, _ => u16(rng.below(width)))
    expect marks.set_of_xors(left, right, width) == plain_set(left, right, width)
  }
}

test "a value that only one pair makes is found, wherever that pair is" {
  width = each(32, 65_536)
  var marks = Marks.new()
  zeros = List.filled(1100, u16(0))
  for at in 0..zeros.size {
    var left = copy zeros
    left[at] = u16(width - 1)
    expect marks.set_of_xors(left, zeros, width).last() == u32(1) << 31 | u32(width == 32)
  }
}
