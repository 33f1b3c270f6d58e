import random

fn everything(width: Size) -> Missing { Missing { bytes: List.filled(width / 8, u8(0xff)) } }

fn plain_set(left: [u16], right: [u16], width: Size) -> Missing {
  var set = everything(width)
  for i, item in left { set.remove(item ^ right[i]) }
  set
}

fn Marks.set_of_xors(edit self, left: [u16], right: [u16], width: Size) -> Missing {
  var set = everything(width)
  @remove_xors(left, right, edit set)
  set
}

test "every width, and sizes around the ends of a vector and a block" {
  width = each(64, 512, 65_536)
  var marks = Marks.new(), rng = random.new(1)  // One is reused, to show that it's left clean.
  for size in [2049, 0, 1, 7, 8, 9, 15, 16, 17, 63, 64, 65, 1023, 1024, 1025] {
    left = List.filled_by(size, _ => u16(rng.below(width)))
    right = List.filled_by(size, _ => u16(rng.below(width)))
    expect marks.set_of_xors(left, right, width) == plain_set(left, right, width)
  }
}

test "a value that only one pair makes is found, wherever that pair is" {
  width = each(64, 65_536)
  var marks = Marks.new()
  zeros = List.filled(1100, u16(0))
  for at in 0..zeros.size {
    var left = copy zeros
    left[at] = u16(width - 1)
    expect marks.set_of_xors(left, zeros, width) == plain_set([0, left[at]], [0, 0], width)
  }
}
