// Looks for a rival to a puzzle's only loop: one that breaks a certain clue and no other. The clue
// is spare just if there's none. Nothing has to be counted, so this sweep keeps no diagram.
//
// If there are rivals, there's nearly always one that stays close to the loop. So the first sweeps
// only keep the frontiers that differ from the loop's own in a few slots, which are far fewer.
import ./crossing { Menu, Recent, block_size }
import ./drawing { Drawing }
import ./frontier { Dot, Frontier, frontier_bytes, kind_count }
import ./grid { Grid, max_width, onward_edge }
import ./lookahead { Lookahead }
import ./moves { Aim, allowed_steps }
import ./puzzle { Puzzle }
import ./sharing { Allowance }
import ./turning { Turn }

// How far a search may stray: the most slots in which a frontier can differ from the loop's own.
// Ends come in pairs, so only even limits are worth trying. Each finds more rivals than the one
// before, and takes longer. The last allows every slot to differ, so it never gives up.
const very_near = 2
const near = 4
const far = 6
const anywhere = max_width + 1

// A puzzle's only loop: its frontier after each dot, for each way to turn it.
pub type Guides { by_turn: List<List<Frontier>> }

pub fn Guides.of(solution: Drawing, grid: Grid) -> Guides {
  blank = Puzzle.blank(grid)
  by_turn = Turn.all.map(turn => {
    var word = frontier.start
    turned = turn.apply_to_drawing(solution, grid)
    List.filled_by(grid.dot_count(), at => {
      word = Dot.numbered(blank, at).cross(word, turned.has(onward_edge(at)))
        else panic("the solution is a loop")
      word
    })
  })

  Guides { by_turn }
}

// Returns the cells for which a quick search finds no rival. It may have missed one.
pub fn without_close_rivals(puzzle: Puzzle, cells: [Int], guides: Guides) -> List<Int> {
  shared = Lookahead.ignoring(puzzle, cells)
  kept = sharing.map(cells, (cell, allowance) => {
    rest = allowance.set_aside(setup_bytes(puzzle))
    var hunt = Hunt { turn: :same, puzzle, cell, lookahead: shared.breaking(puzzle, cells, cell) }
    var outcome = hunt.search(guides, very_near, rest).outcome
    if outcome == :gave_up {
      hunt.lookahead.remove_short_loops()
      outcome = hunt.search(guides, near, rest).outcome
    }

    if outcome == :found { none } else { cell }
  })

  kept.filter_map(cell => cell)
}

// A search that keeps more frontiers than this is worth trying from the other sides.
const usual_large_search = 15_000

pub fn has_rival(
  puzzle: Puzzle,
  cell: Int,
  guides: Guides,
  large_search: Int = usual_large_search,
  allowance: Allowance = sharing.alone,
) -> Bool {
  rest = allowance.set_aside(setup_bytes(puzzle))
  var hunt = Hunt.new(puzzle, cell, :same), best = hunt.search(guides, near, rest)
  if best.outcome == :gave_up and best.size > large_search {
    for turn in Turn.all[1..] {
      other = Hunt.new(puzzle, cell, turn)
      search = other.search(guides, near, rest)
      if search.outcome != :gave_up { return search.outcome == :found }
      if search.size < best.size { (hunt, best) = (other, search) }
    }
  }

  if best.outcome == :gave_up { best = hunt.search(guides, far, rest) }
  if best.outcome == :gave_up { best = hunt.search(guides, anywhere, rest) }
  best.outcome == :found
}

// A turned puzzle, and the cell in it whose clue a rival breaks.
type Hunt { turn: Turn, puzzle: Puzzle, cell: Int, lookahead: Lookahead }

fn Hunt.new(puzzle: Puzzle, cell: Int, turn: Turn) -> Hunt {
  (turned, target) = (turn.apply(puzzle), turn.target(puzzle.grid, cell))
  var lookahead = Lookahead.ignoring(turned, [target]).breaking(turned, [target], target)
  lookahead.remove_short_loops()
  Hunt { turn, lookahead, puzzle: turned, cell: target }
}

// There are two hunts at a time, at most.
fn setup_bytes(puzzle: Puzzle) -> Int { 2 * Lookahead.bytes_for(puzzle) }

// `size` is the number of frontiers that were kept.
data Search { outcome: Outcome, size: Int }

type Outcome = found | ruled_out | gave_up

fn Hunt.search(
  self,
  guides: Guides,
  most_changes: Int,
  allowance: Allowance = sharing.alone,
) -> Search {
  var searcher = Searcher { most_changes }, reached = Reached {}, next = Reached {}, size = 0
  reached.words[0].push(frontier.start)
  (line, place) = @puzzle.grid.line_and_place(@cell)
  for at, guide in guides.by_turn[Int(@turn)] {
    if reached.size() == 0 { break }
    size += reached.size()
    dot = Dot.numbered(@puzzle, at)
    aim: Aim = if dot.line == line and dot.place == place + 1 { :break_clue } else { :meet_clue }
    searcher.cross(dot, aim, @lookahead, guide, reached, edit next)
    swap(edit reached, edit next)
    allowance.hold(reached.bytes() + next.bytes())
  }

  if reached.words[0].has(frontier.closed) { return Search { outcome: :found, size } }
  Search { outcome: if searcher.has_strayed { :gave_up } else { :ruled_out }, size }
}

// A layer's frontiers, by the kind of step that led to them.
type Reached {
  words: [List<Frontier>; kind_count] = [[], [], [], []],
  longest: [Int; kind_count] = [0; kind_count],  // the most that each list had in an earlier layer
}

fn Reached.size(self) -> Int { @words.sum(words => words.size) }

fn Reached.clear(edit self) {
  for kind in 0..kind_count {
    @longest[kind] = @capacity(kind)
    @words[kind].clear()
  }
}

// A list keeps the memory that it had when it was longest.
fn Reached.capacity(self, kind: Int) -> Int { max(@longest[kind], @words[kind].size) }

fn Reached.bytes(self) -> Int {
  var total = 0
  for kind in 0..kind_count { total += @capacity(kind) }
  total * frontier_bytes
}

type Searcher {
  most_changes: Int,
  has_strayed: Bool = false,  // whether any step has been dropped for being too far from the guide
  menu: Menu = Menu.new(),
  recent: Recent = Recent.new(),
}

fn Searcher.cross(
  edit self,
  dot: Dot,
  aim: Aim,
  lookahead: Lookahead,
  guide: Frontier,
  reached: Reached,
  edit next: Reached,
) {
  @menu.forget()
  @recent.restart(dot, reached.size())
  next.clear()
  for words in reached.words {
    for block in words.chunks(block_size) {
      @menu.sort(dot, block, before => allowed_steps(dot, before, aim, lookahead))
      for kind in 0..kind_count {
        if @menu.step_count(kind) == 0 { continue }
        @has_strayed |= take_steps(
          @menu,
          dot,
          block,
          kind,
          guide,
          @most_changes,
          edit @recent,
          edit next.words[kind],
        )
      }
    }
  }
}

// Returns whether any step strayed too far from the guide.
fn take_steps(
  menu: Menu,
  dot: Dot,
  block: [Frontier],
  kind: Int,
  guide: Frontier,
  most_changes: Int,
  edit recent: Recent,
  edit words: List<Frontier>,
) -> Bool {
  var count = words.size, has_strayed = false
  words.grow_by(menu.step_count(kind), 0)
  menu.each_step(dot, block, kind, (_, _, after) => {
    is_near = frontier.distance(after, guide) <= most_changes
    has_strayed |= not is_near
    words[count] = after
    count += Int(recent.is_new(after) & is_near)
  })

  words.truncate(count)
  has_strayed
}
