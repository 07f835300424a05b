// The lines and crosses of someone who's solving a puzzle by hand, and the rounds that add to them.
//
// A round never looks at the whole grid. Each mark notes the marks that it forces, and the next
// round makes those. That comes to the same thing, because further marks can only stop a rule from
// applying by breaking it.
import ./grid { Edge, Grid }
import ./puzzle { Clue, Puzzle }
import ./sizes { word_bytes }

pub type Mark = line | cross

const optional_mark_bytes = 2

pub fn Mark.opposite(self) -> Mark {
  if self == :line { :cross } else { :line }
}

// What a dot or a clue says about its open edges.
type Verdict = undecided | all(Mark) | broken

table judge_dot(lines: Int, open: Int) -> Verdict {
  0      | 1 => :all(:cross)
  1      | 0 => :broken
  1      | 1 => :all(:line)
  0 or 1 | _ => :undecided
  2      | _ => :all(:cross)
  _      | _ => :broken
}

fn judge_clue(clue: Clue, lines: Int, open: Int) -> Verdict {
  if lines > clue or lines + open < clue { return :broken }
  if lines == clue { :all(:cross) } else if lines + open == clue { :all(:line) } else { :undecided }
}

// Whether a verdict fits a loop that goes on to use `used` of the open edges.
spec fn fits(verdict: Verdict, open: Int, used: Int) -> Bool {
  match verdict {
    :undecided => true
    :all(:line) => used == open
    :all(:cross) => used == 0
    :broken => false
  }
}

// If the marks so far are true of a solution, no dot or clue forces a wrong one, or breaks.
pub proof fn no_verdict_rules_out_a_solution(clue: Clue, lines: Int, open: Int, used: Int) {
  require lines >= 0, 0 <= used <= open, lines + open <= 4
  claim if lines + used is 0 | 2 { fits(judge_dot(lines, open), open, used) }
  claim if lines + used == clue { fits(judge_clue(clue, lines, open), open, used) }
}

// A list of up to four numbers, which is copied without allocating.
type Few { numbers: [Int; 4] = [0; 4], size: Int = 0 }

const few_bytes = 40

fn Few.items(self) -> [Int] { @numbers[..@size] }

fn Few.push(edit self, number: Int) {
  @numbers[@size] = number
  @size += 1
}

// The edges at a dot, or around a clue.
type Spot { clue: Clue? = none, edges: Few = Few {}, lines: Int = 0, open: Int = 0 }

const spot_bytes = 72

fn Spot.verdict(self) -> Verdict {
  if @clue is some(clue) { judge_clue(clue, @lines, @open) } else { judge_dot(@lines, @open) }
}

// What's known of the whole grid.
type Summary {
  open: Int = 0,
  owed: Int = 0,               // the lines that the clues still need, added up
  paths: Int = 0,              // A closed loop counts as one.
  closing_edge: Edge? = none,  // would close a loop that isn't false
  is_closed: Bool = false,
  is_broken: Bool = false,
}

pub type Marks {
  pub readonly grid: Grid,
  by_edge: List<Mark?>,  // A number that belongs to no edge has a cross.
  spots: List<Spot>,     // the dots by their numbers, and then the clues
  spots_at: List<Few>,   // each edge's two dots, and then its clues

  // For a dot at one end of a path, the dot at the other. A dot with no lines has itself.
  far_ends: List<Int>,
  summary: Summary = Summary {},

  // The marks that have been forced. The next round makes those from `next_due` on.
  due: List<(Edge, Mark)> = [],
  next_due: Int = 0,

  // What a trial has to undo: the edges that it marked, and the far ends that it replaced.
  marked: List<Edge> = [],
  old_ends: List<(Int, Int)> = [],
}

pub fn Marks.of(puzzle: Puzzle) -> Marks {
  grid = puzzle.grid
  var marks = Marks {
    grid,
    by_edge: List<Mark?>.filled(grid.edge_count(), :cross),
    spots: List.filled(grid.dot_count(), Spot {}),
    spots_at: List.filled(grid.edge_count(), Few {}),
    far_ends: List.filled_by(grid.dot_count(), dot => dot),
  }

  for edge in 0..grid.edge_count() {
    (from, to) = grid.ends(edge) else continue
    marks.by_edge[edge] = none
    marks.summary.open += 1
    for dot in [from, to] { marks.attach(edge, dot) }
  }

  for cell, clue in puzzle.clues {
    if clue is some(given) { marks.add_clue(cell, given) }
  }

  marks
}

// The most memory that they take, once every cell has a clue and every edge a mark.
pub fn Marks.most_bytes(self) -> Int { @grid.dot_count() * (bytes_per_dot + margin_per_dot) }

// An edge is in `by_edge`, `spots_at`, `due` and `marked`.
const bytes_per_edge = optional_mark_bytes + few_bytes + 2 * word_bytes + word_bytes

// A dot has two edges, a spot for itself and one for a clue, and a far end. There's at most one
// line for each dot, which adds two pairs to `old_ends`.
const bytes_per_dot = 2 * bytes_per_edge + 2 * spot_bytes + word_bytes + 4 * word_bytes

// The lists have spare room, and an edge can be due more than once.
const margin_per_dot = 84

// Once there are lines, the clue has to be true of the puzzle's only loop, since `closing_edge`
// isn't judged again.
pub fn Marks.add_clue(edit self, cell: Int, clue: Clue) {
  spot = @spots.size
  @spots.push(Spot { clue })
  for side in @grid.sides(cell) { @attach(side, spot) }
  @summary.owed += clue - @spots[spot].lines
  @judge(spot)
}

fn Marks.attach(edit self, edge: Edge, spot: Int) {
  @spots_at[edge].push(spot)
  @spots[spot].edges.push(edge)
  @spots[spot].lines += Int(@by_edge[edge] == :line)
  @spots[spot].open += Int(@by_edge[edge] is none)
}

// Returns none if the edge is open.
pub fn Marks.at(self, edge: Edge) -> Mark? { @by_edge[edge] }

pub fn Marks.open_count(self) -> Int { @summary.open }

pub fn Marks.is_broken(self) -> Bool { @summary.is_broken }

// Makes rounds until the marks break or stop changing.
pub fn Marks.settle(edit self) { _ = @make_rounds(Int.max_value()) }

// Supposes a mark, and makes up to `depth` rounds. Returns how many it took to break the marks, if
// they broke, and leaves them as they were.
pub fn Marks.trial(edit self, edge: Edge, mark: Mark, depth: Int) -> Int? {
  require @due.is_empty()

  summary = copy @summary
  @marked.clear()
  @old_ends.clear()
  @put(edge, mark)
  rounds = @make_rounds(depth)
  has_broken = @is_broken()
  @rub_out_trial()
  @summary = summary
  if has_broken { rounds } else { none }
}

fn Marks.rub_out_trial(edit self) {
  while @old_ends.pop() is some((dot, far_end)) { @far_ends[dot] = far_end }
  while @marked.pop() is some(edge) {
    was_line = @by_edge[edge].take() == :line
    for spot in @spots_at[edge].items() {
      @spots[spot].lines -= Int(was_line)
      @spots[spot].open += 1
    }
  }
}

// Returns how many it made. Any marks that are still due at the limit are forgotten.
fn Marks.make_rounds(edit self, limit: Int) -> Int {
  var rounds = 0
  while rounds < limit and @next_due < @due.size and not @is_broken() {
    @make_round()
    rounds += 1
  }

  @due.clear()
  @next_due = 0
  rounds
}

// If an edge is due to get both marks, the first breaks the rule that asked for the second.
fn Marks.make_round(edit self) {
  end = @due.size
  while @next_due < end and not @is_broken() {
    (edge, mark) = @due[@next_due]
    @next_due += 1
    if @by_edge[edge] is none { @put(edge, mark) }
  }
}

pub fn Marks.put(edit self, edge: Edge, mark: Mark) {
  require @at(edge) is none, not @is_broken()

  @by_edge[edge] = mark
  @marked.push(edge)
  @summary.open -= 1
  nearby = copy @spots_at[edge]
  for spot in nearby.items() {
    @spots[spot].lines += Int(mark == :line)
    @spots[spot].open -= 1
    @judge(spot)
  }

  if mark == :line and not @is_broken() { @join_paths(edge) }
  is_all_crossed = @summary.open == 0 and @summary.paths == 0
  if is_all_crossed { @summary.is_broken = true }
}

inline fn Marks.judge(edit self, spot: Int) {
  match @spots[spot].verdict() {
    :undecided => {}
    :all(_) if @spots[spot].open == 0 => {}
    :all(mark) => for edge in @spots[spot].edges.items() {
      if @by_edge[edge] is none { @due.push((edge, mark)) }
    }
    :broken => @summary.is_broken = true
  }
}

fn Marks.dots_at(self, edge: Edge) -> (Int, Int) {
  (@spots_at[edge].numbers[0], @spots_at[edge].numbers[1])
}

fn Marks.clues_at(self, edge: Edge) -> [Int] { @spots_at[edge].items()[2..] }

// Applies the rules about loops to a new line.
fn Marks.join_paths(edit self, line: Edge) {
  (from, to) = @dots_at(line)
  (first, last) = (@far_ends[from], @far_ends[to])
  @summary.owed -= @clues_at(line).size
  if @summary.closing_edge == line {
    @summary.is_closed = true
    for edge, mark in @by_edge {
      if mark is none { @due.push((edge, :cross)) }
    }
  } else if first == to or @summary.is_closed {
    @summary.is_broken = true
  } else {
    // The loop that could have been closed would leave this line out.
    if @summary.closing_edge.take() is some(edge) { @due.push((edge, :cross)) }
    @summary.paths += 1 - Int(first != from) - Int(last != to)
    @old_ends.push((first, replace(edit @far_ends[first], last)))
    @old_ends.push((last, replace(edit @far_ends[last], first)))
    @judge_gap(first, last)
  }
}

// Looks for an open edge between the two ends of a path.
fn Marks.judge_gap(edit self, first: Int, last: Int) {
  ends = (min(first, last), max(first, last))
  gap = @spots[first].edges.items().first_where(edge => @dots_at(edge) == ends) else return
  if @by_edge[gap] is not none { return }
  if @summary.paths == 1 and @meets_every_clue_with(gap) {
    @summary.closing_edge = gap
  } else {
    @due.push((gap, :cross))
  }
}

fn Marks.meets_every_clue_with(self, line: Edge) -> Bool {
  beside = @clues_at(line)
  @summary.owed == beside.size and beside.all(spot => @spots[spot].clue == @spots[spot].lines + 1)
}
