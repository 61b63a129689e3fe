expect neighbors(0) == [1, columns]
expect neighbors(nearest(10, 10)).size == 6
expect within(nearest(10, 10), 2).size == 19 and within(0, 1) == [0, 1, columns]
expect distance(nearest(3, 4), nearest(9, 4)) == 6
expect distance(nearest(3, 4), nearest(5, 8)) == 4

test "the opposite side leads back" (cell: Cell, side: Side) {
  if neighbor(cell, side) is some(next) { expect neighbor(next, turned(side, 3)) == cell }
}

test "each pair of neighbors has a link of its own" {
  for cell in 0..cell_count {
    for side in 0..3 {
      next = neighbor(cell, side) else continue
      expect link(cell, next) == cell * 3 + side and link(next, cell) == cell * 3 + side
    }
  }
}

test "a line is unbroken, and as short as can be" (from: Cell, to: Cell) {
  chain = line(from, to)
  expect chain.first() == from and chain.last() == to
  expect chain.size == distance(from, to) + 1
  for i in 1..chain.size { expect distance(chain[i - 1], chain[i]) == 1 }
}
