import random
import ./by_hand { Ink, Sheet }
import ./model
import ./sizes { item_bytes, total_bytes }

table ink_of(mark: Mark?) -> Ink {
  none         => :open
  some(:line)  => :line
  some(:cross) => :cross
}

pub fn expect_same(marks: Marks, sheet: Sheet) {
  expect sheet.edges.map(edge => ink_of(marks.at(sheet.number(edge))))
    == sheet.edges.filter_map(edge => sheet.at(edge))
  expect marks.open_count() == sheet.edges.count(edge => sheet.at(edge) == :open)
}

// The marks mostly follow one loop, so that they get as far as closing it. It's often a false one.
test "marks and rounds do just what the plain ones do" (sample: model.Sample, seed: Int) {
  puzzle = sample.puzzle()
  all = model.all_loops(puzzle.grid)
  solutions = all.filter(found => found.meets(puzzle))
  var rng = random.new(seed)
  for attempt in 0..20 {
    loops = if attempt % 2 == 0 or solutions.is_empty() { all[..] } else { solutions[..] }
    lines = loops[rng.below(loops.size)].edges(puzzle.grid)
    compare_marking(puzzle, lines, marks_per_round: 1 + attempt, edit rng)
  }
}

fn compare_marking(puzzle: Puzzle, lines: [Edge], marks_per_round: Int, edit rng: random.Rng) {
  var marks = Marks.of(puzzle), sheet = Sheet.of(puzzle)
  while not marks.is_broken() {
    expect_same(marks, sheet)
    open = sheet.edges.filter(edge => sheet.at(edge) == :open)
    edge = rng.choice(open) else return
    if rng.below(marks_per_round + 1) == 0 {
      marks.make_round()
      expect sheet.survives(1) != marks.is_broken()
    } else {
      is_slip = rng.below(30) == 0
      mark: Mark = if lines.has(sheet.number(edge)) != is_slip { :line } else { :cross }
      marks.put(sheet.number(edge), mark)
      sheet.write(edge, ink_of(mark))
      expect sheet.is_broken() == marks.is_broken()
    }
  }
}

fn settled(text: Str) -> Marks {
  var marks = Marks.of(Puzzle.parse(text))
  marks.settle()
  marks
}

test "a closed loop crosses every other edge" {
  marks = settled("4...\n....\n....\n....")
  expect marks.open_count() == 0 and not marks.is_broken()
}

test "a line that's left out of a closed loop breaks the marks" {
  var marks = Marks.of(Puzzle.parse("4..."))
  marks.make_round()
  expect not marks.is_broken()
  marks.put(marks.grid.edge_below(0, 4), :line)
  expect marks.is_broken()
}

test "marks break on a false loop, on a branch, and if there's no line at all" {
  expect settled(each("4..4", "4...\n....\n...1", "44", "4.\n.4", "0", "00\n00")).is_broken()
}

test "a trial breaks in the same round as a plain one, and leaves no trace" (sample: model.Sample) {
  var marks = Marks.of(sample.puzzle()), sheet = Sheet.of(sample.puzzle())
  marks.settle()
  expect sheet.survives(by_hand.unlimited) != marks.is_broken()
  if marks.is_broken() { return }
  before = Marks { ..marks, marked: [], old_ends: [] }
  for edge in sheet.edges.filter(edge => sheet.at(edge) == :open) {
    for mark in Mark.all {
      rounds = marks.trial(sheet.number(edge), mark, by_hand.unlimited)
      expect marks == before
      for depth in [0, 1, 2, 3, 4, 5, 6, by_hand.unlimited] {
        var supposing = copy sheet
        supposing.write(edge, ink_of(mark))
        breaks = not supposing.survives(depth)
        expect breaks == (rounds is some(needed) and needed <= depth)
        expect marks.trial(sheet.number(edge), mark, depth) == if breaks { rounds } else { none }
      }
    }
  }
}

test "the marks' size is added up from the true sizes of their types" {
  expect item_bytes<Mark?>(none) == optional_mark_bytes
  expect item_bytes(Few {}) == few_bytes
  expect item_bytes(Spot {}) == spot_bytes
}

test "most_bytes covers the marks of a solved puzzle that has a clue in every cell" {
  var marks = Marks.of(Puzzle.parse("4100000000\n1000000000\n" + "0000000000\n".repeat(200)))
  marks.settle()
  expect marks.open_count() == 0 and total_bytes(marks) <= marks.most_bytes()
}
