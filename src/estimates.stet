// Estimates the share of the loops that a clue would leave, for many cells at once.
//
// A row of cells is decided in two lines. One pass back over those adds up the ways to end from
// each node, in a vector with a lane for each of several cells, which only counts the ways that
// meet that cell's clue. The ways to arrive at the start of the lines then give each lane's share.
import ./boundary { Boundary, move_on }
import ./diagram { Branches, Diagram, most_nodes }
import ./puzzle { Clue }
import ./sharing
import ./sizes { f32_bytes, word_bytes }

// Lane 0 counts every way to end, and each of the others is for one cell. A small group has a
// narrower vector, since a large layer's passes are limited by memory.
const most_lanes = 8
const fewest_lanes = 4

// An estimate is at most this far out. It comes from some 50 roundings of 2^-24 at most, and two
// differences of such sums.
pub const rounding = 1e-5

// Some cells in one row, by their places and clues.
data Group { line: Int, cells: List<(Int, Clue)> }

// Returns a share for each cell that has a clue in `clues`.
pub fn estimates(loops: Diagram, boundaries: [Boundary], clues: [Clue?]) -> List<F64?> {
  var groups = List<Group>(), shares = List<F64?>.filled(clues.size, none)
  for line in 0..loops.grid.length() {
    var cells = List<(Int, Clue)>()
    for place in 0..loops.grid.width() {
      if clues[loops.grid.cell_at(line, place)] is some(clue) { cells.push((place, clue)) }
    }

    if cells.is_empty() { continue }
    for part in cells.chunks(cells.size.ceil_div(cells.size.ceil_div(most_lanes - 1))) {
      groups.push(Group { line, cells: copy part })
    }
  }

  by_group = sharing.map(groups, (group, allowance) => {
    allowance.hold(group.bytes(loops))
    if group.cells.size < fewest_lanes {
      group.shares<fewest_lanes>(loops, boundaries)
    } else {
      group.shares<most_lanes>(loops, boundaries)
    }
  })

  for i, found in by_group {
    for k, (place, _) in groups[i].cells {
      shares[loops.grid.cell_at(groups[i].line, place)] = found[k]
    }
  }

  shares
}

// For each node of a layer, `shares` holds two vectors of lanes, three more F32s and three F64s.
fn Group.bytes(self, loops: Diagram) -> Int {
  nodes = max(most_nodes(loops.line(@line)), most_nodes(loops.line(@line + 1)))
  nodes * ((2 * most_lanes + 3) * f32_bytes + 3 * word_bytes)
}

fn Group.lane_of(self, place: Int) -> Int? {
  @cells.find_where(cell => cell.0 == place).map(k => k + 1)
}

// Returns the share for each cell.
fn Group.shares<lanes>(self, loops: Diagram, boundaries: [Boundary]) -> List<F64> {
  dots = loops.grid.dots_per_line()
  (top, bottom) = (@line * dots, (@line + 1) * dots)
  (first, last) = (@cells[0].0, @cells[@cells.size - 1].0)

  // Until the last cell's last side, the lanes would all be the same.
  var totals = copy boundaries[@line + 2].endings
  for place in reverse last + 1..dots {
    totals = loops.layers[bottom + place].nodes()
      .map(branches => totals[branches.skip()] + totals[branches.draw])
  }

  var most = 0
  for dot in top + first..=bottom + last + 1 { most = max(most, loops.size_at(dot)) }
  var later = List.filled(most, [F32(0); lanes]), sums = List.filled(most, [F32(0); lanes])
  var by_sides = List<[F32; 3]>()
  for node, total in totals { later[node] = [total; lanes] }
  for dot in reverse top + first..=bottom + last {
    nodes = loops.layers[dot].nodes()
    if dot >= bottom {
      add_endings(nodes, later, @lane_of(dot - bottom), edit sums)
    } else {
      add_endings(nodes, later, none, edit sums)
      if @lane_of(dot - top) is some(lane) { meet_clue(nodes, by_sides, lane, edit sums) }
      if @lane_of(dot - top - 1) is some(lane) {
        by_sides.grow_to(nodes.size, [0.0; 3])
        split_endings(nodes, later, lane, @cells[lane - 1].1, edit by_sides)
      }
    }

    swap(edit later, edit sums)
  }

  var arrivals = copy boundaries[@line].arrivals, spare = List<F64>(), shares = [0.0; lanes]
  move_on(loops, top, top + first, edit arrivals, edit spare)
  for node, ways in arrivals {
    for lane in 0..lanes { shares[lane] += ways * F64(later[node][lane]) }
  }

  List.filled_by(@cells.size, k => shares[k + 1] / shares[0])
}

// If the along edge is the last side of a lane's cell, that lane only counts the ways that draw it.
simd fn add_endings<lanes>(
  nodes: [Branches],
  later: [[F32; lanes]],
  last_side_of: Int?,
  edit sums: [[F32; lanes]],
) {
  require sums.size >= nodes.size

  // The lanes that count the branch which doesn't draw the along edge.
  var factors = [F32(1); lanes]
  if last_side_of is some(lane) { factors[lane] = 0.0 }
  for node, branches in nodes {
    (with_along, without) = (later[branches.along()], later[branches.not_along()])
    var sum = [F32(0); lanes]
    for lane in 0..lanes {
      sum[lane] = without[lane].mul_add(factors[lane], with_along[lane])
    }

    sums[node] = sum
  }
}

// At the dot with a cell's third side. Finds the ways to end that meet its clue, if 0, 1 or 2 of
// its first two sides were drawn.
fn split_endings<lanes>(
  nodes: [Branches],
  later: [[F32; lanes]],
  lane: Int,
  clue: Clue,
  edit by_sides: [[F32; 3]],
) {
  require by_sides.size >= nodes.size, 0 < lane < lanes

  match clue {
    0 => split_for(nodes, later, lane, 0, edit by_sides)
    1 => split_for(nodes, later, lane, 1, edit by_sides)
    2 => split_for(nodes, later, lane, 2, edit by_sides)
    3 => split_for(nodes, later, lane, 3, edit by_sides)
    4 => split_for(nodes, later, lane, 4, edit by_sides)
  }
}

inline fn split_for<lanes>(
  nodes: [Branches],
  later: [[F32; lanes]],
  lane: Int,
  clue: Clue,
  edit by_sides: [[F32; 3]],
) {
  for node, branches in nodes {
    (skipped, drawn) = (later[branches.skip()][lane], later[branches.draw][lane])
    neither = later[branches.skip()][0] - skipped
    one = skipped + (later[branches.draw][0] - drawn)
    for earlier in 0..3 {
      by_sides[node][earlier] = match clue - earlier {
        0 => neither
        1 => one
        2 => drawn
        else => 0.0
      }
    }
  }
}

// At the dot with a cell's first two sides. From here on, its lane counts the ways that meet it.
fn meet_clue<lanes>(nodes: [Branches], by_sides: [[F32; 3]], lane: Int, edit sums: [[F32; lanes]]) {
  require sums.size >= nodes.size, 0 < lane < lanes

  for node, branches in nodes {
    ends = Int(branches.has_end())
    sums[node][lane] = by_sides[branches.skip()][ends] + by_sides[branches.draw][2 - ends]
  }
}
