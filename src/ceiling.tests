test "the ceiling on splits is above each one, wherever the large values are" {
  spots = [1, 127, 128, 129, 255, 256, 299, 300, 383, 384, 500]
  for small in spots {
    for large in spots.filter(heap => heap > small) {
      var values = List.filled(501, u16(0))
      (values[small], values[large]) = (3, 4)
      expect of_splits(values[..300], 5, small + large) > 7
    }
  }
}

test "Nim's splits are worth little more than their rest" {
  nim = List.filled_by(5000, heap => u16(heap))
  expect 5000 + block_size <= guess(nim) < 5000 + 2 * block_size
  expect of_splits(nim, guess(nim), 4999 + block_size) < 5000 + 4 * block_size
}
