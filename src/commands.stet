// What each command starts from, and which report answers it. A run can be refused at any point in
// here, so it mustn't have printed anything.
import io
import ./budget { Megabytes }
import ./grid { Grid }
import ./options { Command, barred_by }
import ./puzzle { Puzzle }
import ./report
import ./sharing { FixedRoom, Room }

pub fn puzzle_for(command: Command, memory: Megabytes) -> Puzzle {
  claim never uses Stdout
  claim never uses Console

  match command {
    :make(rows, columns, _) => budget.blank_within(memory, Grid.of(rows, columns))
    :finish(file, _) | :count(file) | :solve(file) | :weigh(file) | :grade(file) | :ease(file, _) =>
      Puzzle.parse(io.reader_or_stdin(file?.path()).read_all().utf8_lossy())
  }
}

pub fn run(command: Command, puzzle: Puzzle, room: FixedRoom) -> Text {
  claim never uses Stdout
  claim never uses Console

  with Room = room {
    match command {
      :make(_, _, choices) | :finish(_, choices) =>
        report.finish(puzzle, choices.seed_or_fresh(), barred_by(choices.without))
      :count(_) => report.count(puzzle)
      :solve(_) => report.solve(puzzle)
      :weigh(_) => report.weigh(puzzle)
      :grade(_) => report.grade(puzzle)
      :ease(_, goal) => report.ease(puzzle, goal.depth.rounds, barred_by(goal.without))
    }
  }
}
