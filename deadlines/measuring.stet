// How the programs in this folder measure a call. test/deadlines.sh runs them, so unlike the
// benchmark, each can fail the gate.
import runtime

// What one try took. The memory is in bytes.
pub data Cost { time: Duration, memory: Int = 0 }

pub data Summary { best_time: Duration, least_memory: Int, most_memory: Int }

// Tries seven times, since the best of those leaves out what else the machine was doing.
pub fn measure<E>(attempt: fn() -> Cost fails E) -> Summary fails E {
  first = attempt()
  var summary = Summary {
    best_time: first.time,
    least_memory: first.memory,
    most_memory: first.memory,
  }

  for _ in 1..7 {
    cost = attempt()
    summary.best_time = min(summary.best_time, cost.time)
    summary.least_memory = min(summary.least_memory, cost.memory)
    summary.most_memory = max(summary.most_memory, cost.memory)
  }

  summary
}

pub fn heap_in_use() -> Int {
  wait_for_sample()
  runtime.read(:memory) else panic("the runtime doesn't report its memory")
}

pub fn resident_memory() -> Int {
  wait_for_sample()
  runtime.read(:resident) else panic("the system doesn't report resident memory")
}

// The runtime's sample is up to 10 ms old.
fn wait_for_sample() { _ = Timer.sleep(12ms) }
