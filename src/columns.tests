test "a column is split in proportion" {
  column: Column = Map.of_pairs([(:deductible_top, Band(0, 10)), (:paid(:now, 0), Band(10, 70))])
  parts = parts_of(column, [20, 80])
  expect parts.map(part => size_of(:deductible_top, part)) == [2, 8]
  expect parts.map(part => part[:paid(:now, 0)]) == [Band(2, 14), Band(8, 56)]
}

test "a split keeps the size of every band, and bands that lay apart still do" (
  losses: [u8; 4],
  heights: [u16; 6],
) {
  whole = losses.sum(loss => Int(loss))
  ends = heights.map(height => Cents(height % (whole + 1))).sorted()
  marks: List<Mark> = List.filled_by(3, policy => :paid(:now, policy))
  var column = Column()
  for at, mark in marks { column[mark] = Band(ends[2 * at], ends[2 * at + 1]) }

  parts = parts_of(column, losses.map(loss => Cents(loss)))
  for mark in marks {
    expect parts.sum(part => size_of(mark, part)) == size_of(mark, column)
  }

  for part in parts {
    expect marks.flat_map(mark => [part[mark].bottom, part[mark].top]).is_sorted()
  }
}
