test "a cell's sides are the four edges around it, whichever way the sweep runs" {
  grid = Grid.of(each(1..=4), each(1..=4))
  for cell in 0..grid.cell_count() {
    Position { row, column } = grid.position_of(cell)
    around = [
      grid.edge_right_of(row, column),
      grid.edge_right_of(row + 1, column),
      grid.edge_below(row, column),
      grid.edge_below(row, column + 1),
    ]
    expect grid.sides(cell)[..] == around.sorted()
  }
}

test "the edges that have ends are those between neighboring dots" {
  grid = Grid.of(each(1..=4), each(1..=4))
  var expected = Map<Edge, (Int, Int)>()
  for row in 0..=grid.rows {
    for column in 0..=grid.columns {
      dot = grid.dot_at(row, column)
      if column < grid.columns {
        expected[grid.edge_right_of(row, column)] = (dot, grid.dot_at(row, column + 1))
      }

      if row < grid.rows {
        expected[grid.edge_below(row, column)] = (dot, grid.dot_at(row + 1, column))
      }
    }
  }

  for edge in -2..grid.edge_count() + 2 { expect grid.ends(edge) == expected.get(edge) }
}

test "only the narrow side is limited" {
  expect Grid.of(20, 1000).width() == 20 and Grid.of(1000, 20).length() == 1000
  expect Grid.of(21, 21) fails TooWide {}
}
