// Generates the memory accesses of a task. Each is an access to the shared cache, so think of it as
// one that has already missed in the core's own caches.
import random
import /src/geometry { Line, max_sets }
import /src/kernel/demand { Penalty }
import /src/kernel/target { Work }
import /src/kernel/tariff { Epochs }
import /src/kernel/terms { TaskId }

pub const max_footprint = 1 << 34  // That many lines make 1 TiB.

pub type Footprint = Int where 1 <= it <= max_footprint

pub type Pattern =
  | stream              // never reads a line twice
  | cycle(Footprint)    // reads a buffer in order, over and over
  | uniform(Footprint)  // reads any line of a buffer, each as likely as another
  | skewed(Footprint)   // reads the start of a buffer far more often than its end

// A task that has no pattern is idle.
pub data Phase { pattern: Pattern?, epochs: Epochs }
pub type Phases = List<Phase> where not it.is_empty()

pub data Workload { work: Work, penalty: Penalty, phases: Phases }

// The phase that a task is in, and the epochs that it has run of it.
pub data Progress { phase: Size = 0, epochs: Size = 0 }

// Returns the pattern for one more epoch. After its last phase, a task starts again with its first.
pub fn Workload.next_pattern(self, edit progress: Progress) -> Pattern? {
  phase = @phases[progress.phase]
  progress.epochs += 1
  if progress.epochs == phase.epochs {
    progress = Progress { phase: (progress.phase + 1) % @phases.size }
  }

  phase.pattern
}

// Each task has 2^52 lines of its own, and streams through the upper half of them.
pub spec fn owner_of(line: Line) -> Int { line / (1 << 52) }

// The longest run has 10^15 cycles, so it can't read more lines than this.
type Streamed = Int where 0 <= it <= 1 << 50

// These ranges keep overflow tests out of the machine's inner loop.
type BufferStart = Line where it < 1 << 62
type Cursor = Int where 0 <= it < max_footprint

// All of a task's phases read the same buffer, apart from its stream.
pub type Generator {
  rng: random.Rng,
  buffer: BufferStart,
  cursor: Cursor = 0,
  streamed: Streamed = 0,
}
  claim @buffer % (1 << 52) < max_sets

pub spec fn Generator.task(self) -> Int { owner_of(@buffer) }

// The buffers start in random sets, so that small ones don't pile up.
pub fn Generator.new(task: TaskId, seed: Int) -> Generator {
  claim result.task() == task

  var rng = random.stream(seed, task)
  buffer = (u64(task) << 52) + u64(rng.below(max_sets))
  Generator { rng, buffer }
}

pub inline fn Generator.next_line(edit self, pattern: Pattern) -> Line {
  claim owner_of(result) == @task() == (old self).task()

  match pattern {
    :stream => {
      @streamed += 1
      @buffer + (1 << 51) + u64(@streamed)
    }
    :cycle(lines) => {
      @cursor = if @cursor + 1 < lines { @cursor + 1 } else { 0 }
      @buffer + u64(@cursor)
    }
    :uniform(lines) => @buffer + u64(@rng.below(lines))
    :skewed(lines) => {
      reach = @rng.below(lines) + 1
      @buffer + u64(@rng.below(reach))
    }
  }
}
