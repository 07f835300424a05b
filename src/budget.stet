// Keeps a run within its budget of memory. A second thread watches what the whole process holds.
// The work only learns how much of it can be done at once (sharing.stet), so its answer doesn't
// depend on the budget.
//
// A limit on `tasks.isolated` wouldn't do: it logs a trace, and keeps parallel loops to one core.
import cores
import runtime
import tasks
import ./sharing { FixedRoom }

pub type Megabytes = Int where 64 <= it <= 1_048_576

// Four cores only fill a few megabytes in this time.
const check_interval = 1ms

pub port Memory {
  // It's none if the system won't say, as when no more files can be opened.
  bytes_held() readonly -> Int?
}

pub data ResidentMemory {}

pub ResidentMemory is Memory {
  fn bytes_held(self) -> Int? { runtime.read(:resident) }
}

default Memory = ResidentMemory {}

const work_ended = tasks.Notify.new()

type Progress { is_done: Bool = false }

fn Progress.has_ended(self) -> Bool { @is_done }

fn Progress.end(edit self) {
  @is_done = true
  work_ended.wake_all()
}

locked port Work = Progress { has_ended, end }
locked port Watchers = cores.Crew<Megabytes>

pub fn is_over(bytes: Int, budget: Megabytes) -> Bool { bytes > budget << 20 }

// Each core has a stack, and keeps some of the memory that it has freed.
const megabytes_per_core = 4

// A run is promised an answer if it needs under half of its budget, so the other half is spare. The
// cores are cut down until they take at most half of that themselves.
pub fn make_room(budget: Megabytes) -> FixedRoom {
  spare = budget / 2
  cores.at_most(spare / 2 / megabytes_per_core)
  core_count = cores.count()
  FixedRoom { spare: (spare - core_count * megabytes_per_core) << 20, core_count }
}

// A run that can't be watched is refused too, since nothing would keep it to its budget.
pub type Refusal = over_budget | no_thread | no_measurement

// Returns the work's result, unless the run is refused first. Then it calls `refuse`, and exits
// with that code. The watcher has ended before this returns or fails, so nothing that the caller
// goes on to print can be cut short by a refusal.
pub fn run_within<R: Copy + Owned, E: Copy>(
  budget: Megabytes,
  work: concurrent fn() -> R fails E,
  refuse: concurrent fn(Refusal) -> u8,
) -> R fails E {
  with Work = Progress {}, Watchers = cores.Crew<Megabytes>.new() {
    cores.with_threads(
      Watchers,
      () => {
        if not Watchers.start(budget) { tasks.quit(refuse(:no_thread)) }
        answer = work()
        Work.end()
        answer
      },
      limit => {
        if watch(limit) is some(refusal) { tasks.quit(refuse(refusal)) }
      },
    )
  }
}

// Waits until the run has to be refused, or the work has ended. If that fails, this is canceled.
fn watch(budget: Megabytes) -> Refusal? {
  while not work_ended.wait_until(check_interval, () => Work.has_ended())
      and not tasks.is_canceled() {
    held = Memory.bytes_held() else return :no_measurement
    if is_over(held, budget) { return :over_budget }
  }

  none
}
