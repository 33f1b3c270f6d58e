// Reads a printed sheet back, for other tests.
import ./plain

// The text, with each run of spaces and line breaks as one space.
pub fn unwrapped(text: Str) -> Text { text.words().list().join(" ") }

pub fn number_after(prose: Str, phrase: Str) -> Int? {
  after = try prose.cut_text(phrase).1
  (try after.words().first()).trim_chars(".").replace(",", "").to_int()
}

// A person who has nothing but the printed sheet.
pub data Reader { table: List<Int>, period: Int?, largest_heap: Int?, largest_small_part: Int? }

pub fn Reader.new(text: Str) -> Reader {
  var table = List<Int>()
  for line in text.lines() {
    (label, some(cells)) = line.cut('|') else continue
    first = label.trim().to_int() else continue
    expect first == table.size
    for cell in cells.words() {
      table.push(cell.to_int() else panic("a cell isn't a number"))
    }
  }

  prose = unwrapped(text)
  Reader {
    table,
    period: number_after(prose, "keep subtracting "),
    largest_heap: number_after(prose, "covers heaps of up to "),
    largest_small_part: number_after(prose, "never has to be above "),
  }
}

pub fn Reader.value(self, heap: Int) -> Int {
  var size = heap
  while size >= @table.size {
    size -= @period else panic("the sheet can't value heap {heap}")
  }

  @table[size]
}

pub fn Reader.total(self, heaps: [Int]) -> Int {
  var sum = 0
  for heap in heaps { sum ^= @value(heap) }
  sum
}

pub fn Reader.would_try(self, parts: [Int]) -> Bool {
  parts.size < 2 or parts[0] <= (@largest_small_part else parts[0])
}

// A person who has nothing but the printed list.
pub data ListReader { rows: Map<Int, List<plain.Entry>>, end: Int?, period: Int? }

pub fn ListReader.new(list: Str) -> ListReader {
  var rows = Map<Int, List<plain.Entry>>(), heap: Int? = none
  for word in list.words() {
    if word.strip_suffix(":") is some(label) { heap = label.to_int() }
    if heap is some(size) and word.cut('=') is (target, some(move)) {
      edit row = rows.get_or_insert(size, [])
      (taken, part) = move.cut('/')
      entry = plain.Entry { taken: taken.to_int(), part: part?.to_int() }
      expect target == "{row.size}" and entry.text() == move
      row.push(entry)
    }
  }

  prose = unwrapped(list)
  ListReader {
    rows,
    end: number_after(prose, "until it is "),
    period: number_after(prose, "keep subtracting "),
  }
}

pub fn ListReader.row(self, heap: Int) -> List<plain.Entry> {
  var size = heap
  while size > (@end else size) { size -= @period else panic("there's nothing to subtract") }
  row = @rows.get(size) else return []
  row
}
