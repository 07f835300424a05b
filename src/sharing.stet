// Runs as many large jobs side by side as there's room for. A job that outgrows its allowance gives
// up, and is run again beside fewer others. At worst it runs alone, as it would on one core. So the
// room decides how long the jobs take, and never what they return.
//
// A plain parallel loop will do if a pass's scratch memory is less than what's kept for its item,
// such as a line of the diagram.
import parallel

pub port Room {
  // How much more a run may hold than it would on one core.
  spare_bytes() pure -> Int

  // No parallel loop uses more than this many.
  cores() pure -> Int
}

pub data FixedRoom { spare: Int, core_count: Int } where spare >= 0 and core_count >= 1

pub FixedRoom is Room {
  fn spare_bytes(self) -> Int { @spare }
  fn cores(self) -> Int { @core_count }
}

default Room = FixedRoom { spare: Int.max_value(), core_count: 4 }

pub type Allowance { bytes: Int }

pub const alone = Allowance { bytes: Int.max_value() }

// One core would hold the largest job too, so only the others take from what's spare. No job gets
// over half of that, because the jobs only know their sizes roughly.
fn Allowance.among(jobs: Int) -> Allowance {
  if jobs == 1 { alone } else { Allowance { bytes: Room.spare_bytes() / max(jobs - 1, 2) } }
}

pub data Cramped {}

// A job calls this as it grows, with all that it holds or is about to. The system can't be asked,
// since the jobs are pure. sizes.stet says how they work it out.
pub fn Allowance.hold(self, bytes: Int) {
  if bytes > @bytes { fail Cramped {} }
}

// Holds memory that a job keeps from now on, and returns the allowance for the rest of its work.
pub fn Allowance.set_aside(self, bytes: Int) -> Allowance {
  @hold(bytes)
  Allowance { bytes: @bytes - bytes }
}

// Giving up wastes work, so a job's next allowance is this many times as large.
const growth = 4

// Returns what `parallel.map` would.
pub fn map<T: Any, U: Copy + Owned, E>(
  items: [T],
  job: pure fn(T, Allowance) -> U fails E | Cramped,
) -> List<U> fails E {
  var results = List<U?>.filled(items.size, none), pending = List.filled_by(items.size, i => i)
  var at_once = min(Room.cores(), items.size)
  while not pending.is_empty() {
    allowance = Allowance.among(at_once)

    // A parallel loop runs a job on each core. To run fewer, it has to be given fewer.
    for group in pending.chunks(if at_once == Room.cores() { pending.size } else { at_once }) {
      tried = parallel.map(group, i => some(job(items[i], allowance)) catch Cramped(_) { none })
      for k, result in take tried { results[group[k]] = result }
    }

    pending.retain(i => results[i] is none)
    at_once = min(at_once.ceil_div(growth), pending.size)
  }

  results.filter_map(result => result)
}
