// Removes the ways to fill a window that would close a loop too soon.
//
// The lines that are drawn in every remaining way join up into paths. If a window has both ends of
// a path, a way that links them makes a loop, which can't be the only one while other paths exist.
import ./grid { Grid }
import ./way_sets { Ways, bit_of, by_side, make_agree, narrow, no_ways, overlap }

// A window touches 12 dots, so one of any 7 paths is left out of a loop that's closed in it.
const fewest_paths = 7

// The windows have to agree, and still do afterward.
pub fn remove_short_loops(edit windows: [Ways], grid: Grid) {
  while windows[0] != no_ways {
    paths = Paths.of(windows, grid)
    if paths.count < fewest_paths { return }
    if paths.has_loop { return windows.fill(no_ways) }
    changed = paths.narrow_windows(edit windows, grid)
    if changed.is_empty() { return }
    make_agree(edit windows, grid.width(), changed)
  }
}

// A line and a place.
type Point = (Int, Int)

// `mates` has the other end for each dot that ends a path, and the dot itself if no path touches
// it.
type Paths { dots: Int, mates: List<Int>, count: Int = 0, has_loop: Bool = false }

const mid_path = -1

simd fn Paths.of(windows: [Ways], grid: Grid) -> Paths {
  (width, length) = (grid.width(), grid.length())
  var paths = Paths {
    dots: grid.dots_per_line(),
    mates: List.filled_by(grid.dot_count(), dot => dot),
  }

  for line in 0..=length {
    for place in 0..=width {
      (ways, dot) =
        (windows[min(line, length - 1) * width + min(place, width - 1)], line * paths.dots + place)
      if place < width and is_forced(ways, drawing((line, place), (line, place + 1))) {
        paths.join(dot, dot + 1)
      }

      if line < length and is_forced(ways, drawing((line, place), (line + 1, place))) {
        paths.join(dot, dot + paths.dots)
      }
    }
  }

  paths
}

fn Paths.join(edit self, a: Int, b: Int) {
  (far_a, far_b) = (@mates[a], @mates[b])
  (@mates[a], @mates[b]) = (mid_path, mid_path)
  @count += 1 - Int(far_a != a) - Int(far_b != b)
  if far_a == b { @has_loop = true } else { (@mates[far_a], @mates[far_b]) = (far_b, far_a) }
}

// Returns the ways that draw the edge between two neighboring dots.
inline fn drawing(a: Point, b: Point) -> Ways {
  (line, place) = (min(a.0, b.0), min(a.1, b.1))
  other = if a.0 == b.0 { bit_of(line - 1, place) } else { bit_of(line, place - 1) }
  var ways = no_ways
  for k in 0..8 {
    ways[k] = by_side[2 * bit_of(line, place)][k] ^ by_side[2 * other][k]
  }

  ways
}

inline fn is_forced(ways: Ways, drawn: Ways) -> Bool { not overlap(ways, opposite(drawn)) }

inline fn opposite(ways: Ways) -> Ways {
  var others = no_ways
  for k in 0..8 { others[k] = ~ways[k] }
  others
}

inline fn Paths.point_of(self, dot: Int) -> Point { (dot / @dots, dot % @dots) }

// Returns the cells whose windows have changed.
fn Paths.narrow_windows(self, edit windows: [Ways], grid: Grid) -> Deque<Point> {
  var changed = Deque<Point>()
  for dot, mate in @mates {
    if mate <= dot { continue }
    (a, b) = (@point_of(dot), @point_of(mate))
    for line in max(b.0 - 2, 0)..=min(a.0 + 1, grid.length() - 1) {
      for place in max(max(a.1, b.1) - 2, 0)..=min(min(a.1, b.1) + 1, grid.width() - 1) {
        edit window = windows[line * grid.width() + place]
        var closing = no_ways
        @find_links(Search { cell: (line, place), window, goal: mate }, a, window, 0, edit closing)
        if narrow(edit window, opposite(closing)) { changed.push_back((line, place)) }
      }
    }
  }

  changed
}

data Search { cell: Point, window: Ways, goal: Int }

// A window's edges are those that touch one of its middle cell's corners.
inline fn Search.is_corner(self, point: Point) -> Bool {
  0 <= point.0 - @cell.0 <= 1 and 0 <= point.1 - @cell.1 <= 1
}

// Adds the ways, out of those that led here, which go on from this dot to the goal. `visited` has a
// bit for each dot that has been passed.
simd fn Paths.find_links(
  self,
  search: Search,
  from: Point,
  ways: Ways,
  visited: Int,
  edit found: Ways,
) {
  for to in [
    (from.0 - 1, from.1),
    (from.0 + 1, from.1),
    (from.0, from.1 - 1),
    (from.0, from.1 + 1),
  ] {
    if not (search.is_corner(from) or search.is_corner(to)) { continue }
    if visited & search.bit_for(to) != 0 { continue }
    passed = visited | search.bit_for(from) | search.bit_for(to)
    drawn = drawing(from, to)
    if not overlap(ways, drawn) or is_forced(search.window, drawn) { continue }
    var linked = ways
    _ = narrow(edit linked, drawn)
    dot = to.0 * @dots + to.1
    if dot == search.goal {
      for k in 0..8 { found[k] |= linked[k] }
    } else if @mates[dot] == dot {
      @find_links(search, to, linked, passed, edit found)
    } else if @mates[dot] != mid_path {
      @find_links(search, @point_of(@mates[dot]), linked, passed, edit found)
    }
  }
}

inline fn Search.bit_for(self, point: Point) -> Int {
  1 << (4 * (point.0 - @cell.0 + 1) + point.1 - @cell.1 + 1)
}
