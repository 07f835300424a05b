// Keeps a run within its budget of memory. A second thread watches what the whole process holds.
// The work only learns how much of it can be done at once (sharing.stet), so its answer doesn't
// depend on the budget.
//
// A limit on `tasks.isolated` wouldn't do: it logs a trace, and keeps parallel loops to one core.
import cores
import runtime
import tasks
import ./grid { Grid }
import ./puzzle { Puzzle }
import ./sharing { FixedRoom }

pub type Megabytes = Int where 64 <= it <= 1_048_576

// Four cores only fill a few megabytes in this time.
const check_interval = 1ms

pub port Memory {
  // It's none if the system won't say, as when no more files can be opened.
  bytes_held() readonly -> Int?
}

pub data ResidentMemory {}

pub ResidentMemory is Memory {
  fn bytes_held(self) -> Int? { runtime.read(:resident) }
}

default Memory = ResidentMemory {}

const work_ended = tasks.Notify.new()

// What the watcher knows of the work.
type Progress { is_any_cell_empty: Bool = false, is_done: Bool = false }

fn Progress.begin(edit self, has_empty_cell: Bool) { @is_any_cell_empty = has_empty_cell }

fn Progress.has_empty_cell(self) -> Bool { @is_any_cell_empty }

fn Progress.has_ended(self) -> Bool { @is_done }

fn Progress.end(edit self) {
  @is_done = true
  work_ended.wake_all()
}

locked port Work = Progress { begin, has_empty_cell, has_ended, end }
locked port Watchers = cores.Crew<Megabytes>

// Why a run is given up. One that can't be watched is too, since nothing would keep it to its
// budget.
//
// `has_empty_cell` says whether more clues could help. It's false until the puzzle has been read,
// since it's only the input that can be too large then, and more clues don't shrink that.
pub type Shortage =
  | over_budget(budget: Megabytes, has_empty_cell: Bool)
  | no_thread
  | no_measurement

fn is_over(bytes: Int, budget: Megabytes) -> Bool { bytes > budget << 20 }

// `make` needs several times this for each cell, even on a grid that's one cell wide.
const min_bytes_per_cell = 100

// The cells are asked for all at once, which the system could refuse before the watcher saw them.
pub fn blank_within(budget: Megabytes, grid: Grid) -> Puzzle {
  if is_over(grid.cell_count() * min_bytes_per_cell, budget) {
    fail Shortage.over_budget(budget, has_empty_cell: true)
  }

  Puzzle.blank(grid)
}

// Each core has a stack, and keeps some of the memory that it has freed. This is a margin for both.
const megabytes_per_core = 4

// A run is promised an answer if it needs under half of its budget, so the other half is spare.
fn spare_megabytes(budget: Megabytes) -> Int { budget / 2 }

// The cores themselves may take up to half of what's spare.
fn most_cores(budget: Megabytes) -> Int { spare_megabytes(budget) / 2 / megabytes_per_core }

fn room_for_jobs(budget: Megabytes, core_count: Int) -> FixedRoom {
  FixedRoom { spare: (spare_megabytes(budget) - core_count * megabytes_per_core) << 20, core_count }
}

// Gets a puzzle and returns the work's answer for it, unless there's a shortage first. Then it
// calls `refuse`, and exits with that code. The watcher has ended before this returns or fails, so
// nothing that the caller goes on to print can be cut short by a refusal.
pub fn run_within<E: Copy>(
  budget: Megabytes,
  get_puzzle: concurrent fn() -> Puzzle fails E,
  work: concurrent fn(Puzzle, FixedRoom) -> Text fails E,
  refuse: concurrent fn(Shortage) -> u8,
) -> Text fails E {
  with Work = Progress {}, Watchers = cores.Crew<Megabytes>.new() {
    cores.with_threads(
      Watchers,
      () => {
        if not Watchers.start(budget) { tasks.quit(refuse(:no_thread)) }
        cores.at_most(most_cores(budget))
        room = room_for_jobs(budget, cores.count())
        puzzle = get_puzzle()
        Work.begin(has_empty_cell: puzzle.clues.has(none))
        answer = work(puzzle, room)
        Work.end()
        answer
      },
      limit => {
        if watch(limit) is some(shortage) { tasks.quit(refuse(shortage)) }
      },
    )
  }
}

// Waits until the run has to be refused, or the work has ended. If that fails, this is canceled.
fn watch(budget: Megabytes) -> Shortage? {
  while not work_ended.wait_until(check_interval, () => Work.has_ended())
      and not tasks.is_canceled() {
    held = Memory.bytes_held() else return :no_measurement
    if is_over(held, budget) { return :over_budget(budget, Work.has_empty_cell()) }
  }

  none
}
