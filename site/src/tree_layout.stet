// Places the stops of a diagram on a grid.

pub data Cell { column: Int, row: Int }

// `parents` has the position of each stop's parent, which has to come before it. A stop goes one
// column to the right of its parent. A first child shares its parent's row, so a chain is straight.
pub fn arrange(parents: [Size?]) -> List<Cell> {
  heights = branch_heights(parents)
  var cells = List<Cell>(), rows_used = List.filled(parents.size, 0), next_root_row = 0
  for i, parent in parents {
    if parent is some(at) {
      cells.push(Cell { column: cells[at].column + 1, row: cells[at].row + rows_used[at] })
      rows_used[at] += heights[i]
    } else {
      cells.push(Cell { column: 0, row: next_root_row })
      next_root_row += heights[i]
    }
  }

  cells
}

// Returns how many rows each stop needs, with all that follow from it.
fn branch_heights(parents: [Size?]) -> List<Int> {
  var heights = List.filled(parents.size, 0)
  for i, parent in reverse parents {
    heights[i] = max(heights[i], 1)
    if parent is some(at) { heights[at] += heights[i] }
  }

  heights
}

test "a second branch starts below the whole of the first" {
  cells = arrange([none, some(0), none, some(0), some(1), some(1)])
  expect cells.map(it => (it.column, it.row)) == [(0, 0), (1, 0), (0, 3), (1, 2), (2, 0), (2, 1)]
}

test "no two stops share a cell" (choices: List<u8?>) {
  var parents: List<Size?> = [none]
  for choice in choices { parents.push(choice.map(it => Int(it) % parents.size)) }
  expect Set.of(arrange(parents)).size == parents.size
}
