// A machine with one core for each task, and one cache that they share. A task that misses waits,
// and so makes fewer accesses in an epoch.
import /src/geometry { Geometry, Line, no_line }
import /src/kernel/division { Division }
import /src/kernel/terms { TaskId }
import /src/kernel/ways { Mask, has_way, is_within, run_of_ways }
import ./cache { Cache, Window }
import ./workload { Generator, Pattern, Progress, Workload, owner_of }

// The cores take turns of this many cycles. That's a few dozen accesses, which is close enough to
// running at once for a cache that holds thousands of lines.
const turn_cycles = 2000

pub const max_epoch_cycles = 1_000_000_000

pub type EpochCycles = Int where 1 <= it <= max_epoch_cycles

pub data Counters { accesses: Int = 0, misses: Int = 0 }

pub fn Counters.add(edit self, more: Counters) {
  @accesses += more.accesses
  @misses += more.misses
}

type Core {
  workload: Workload,
  generator: Generator,
  window: Window,
  progress: Progress = Progress {},
  pattern: Pattern? = none,
  clock: Int = 0,  // when its next access is due, counted from the start of this epoch
  counters: Counters = Counters {},
}

pub type Machine { pub readonly cache: Cache, cores: List<Core>, epoch_cycles: EpochCycles }
  claim every core in @cores { is_within(core.window.mask, @cache.geometry.ways) }
  claim every task, core in @cores { core.generator.task() == task }
  // A task's data is only ever in ways that it may use.
  claim is_confined(@cache, @cores.map(core => core.window.mask))

pub spec fn is_confined(cache: Cache, masks: [Mask]) -> Bool {
  every set in 0..cache.geometry.sets {
    every way in 0..32 { may_hold(masks, way, cache.line_at(set, way)) }
  }
}

pub spec fn may_hold(masks: [Mask], way: Int, line: Line) -> Bool {
  line == no_line or has_way(masks.get(owner_of(line)) else 0, way)
}

// Returns the ways that each task may use.
pub spec fn Machine.masks(self) -> [Mask] { @cores.map(core => core.window.mask) }

pub spec fn Machine.obeys(self, division: Division) -> Bool {
  @cache.geometry.ways == division.terms.ways
    and @masks().size == division.class_of.size
    and every task, mask in @masks() { mask == division.masks[division.class_of[task]] }
}

// At first, every task may use every way.
pub fn Machine.new(
  geometry: Geometry,
  workloads: [Workload],
  epoch_cycles: EpochCycles,
  seed: Int,
) -> Machine {
  claim result.cache.geometry == geometry and result.masks().size == workloads.size

  window = Window(run_of_ways(0, geometry.ways))
  cores = List.filled_by(workloads.size, task => {
    Core { workload: workloads[task], generator: Generator(task, seed), window }
  })

  Machine { cache: Cache(geometry), cores, epoch_cycles }
}

// Confines each task to its class's ways. Any way that a task gains or loses is emptied, so that no
// line is left where its task can't reach it, and the refill is really paid for.
pub fn Machine.apply(edit self, division: Division) {
  proved require division.terms.ways == @cache.geometry.ways
  proved require division.class_of.size == @masks().size
  claim @cache.geometry == old @cache.geometry and @obeys(division)
  claim every set in 0..@cache.geometry.sets {
    every way in 0..32 {
      @cache.line_at(set, way)
        == if changes_hands(way, (old self).masks(), @masks()) {
          no_line
        } else {
          (old @cache).line_at(set, way)
        }
    }
  }

  var moved: u32 = 0
  for task, edit core in @cores {
    invariant @cores.size == old @cores.size
    invariant every each in 0..task {
      @cores[each] == Core { ..(old @cores)[each], window: @cores[each].window }
        and @cores[each].window.mask == division.masks[division.class_of[each]]
    }

    invariant every each in task..@cores.size { @cores[each] == (old @cores)[each] }
    invariant every way in 0..32 {
      has_way(moved, way) == any each in 0..task {
        has_way((old @cores)[each].window.mask, way)
          != has_way(division.masks[division.class_of[each]], way)
      }
    }

    mask = division.mask_of(task)
    moved |= core.window.mask ^ mask
    core.window = Window(mask)
  }

  @cache.flush(moved)
}

pub spec fn changes_hands(way: Int, before: [Mask], after: [Mask]) -> Bool {
  any task in 0..min(before.size, after.size) {
    has_way(before[task], way) != has_way(after[task], way)
  }
}

// Runs every task for an epoch, and returns what each did in it. `observe` sees every access.
pub simd fn Machine.run_epoch(edit self, observe: fn(TaskId, Line)) -> List<Counters> {
  claim @cache.geometry == old @cache.geometry and @masks() == (old self).masks()

  for edit core in @cores {
    core.pattern = core.workload.next_pattern(edit core.progress)
  }

  spec masks = (old self).masks()
  for start in 0..@epoch_cycles by turn_cycles {
    invariant @cache.geometry == old @cache.geometry and is_confined(@cache, masks)
    invariant @cores.size == masks.size
    invariant every task, core in @cores {
      core.window.mask == masks[task] and core.generator.task() == task
    }

    end = min(start + turn_cycles, @epoch_cycles)
    for task, edit core in @cores {
      invariant @cache.geometry == old @cache.geometry and is_confined(@cache, masks)
      invariant every id, each in @cores {
        each.window.mask == masks[id] and each.generator.task() == id
      }

      core.run_until(end, edit @cache, line => observe(task, line))
    }
  }

  for edit core in @cores { core.clock -= @epoch_cycles }
  var counters = List<Counters>()
  for edit core in @cores { counters.push(replace(edit core.counters, Counters {})) }
  counters
}

inline fn Core.run_until(edit self, end: Int, edit cache: Cache, observe: fn(Line)) {
  proved require is_within(@window.mask, cache.geometry.ways)
  claim @window == old @window and cache.geometry == old cache.geometry
  claim @generator.task() == (old @generator).task()
  claim only_adds(old cache, cache, @window.mask, @generator.task())

  pattern = @pattern else {
    @clock = max(@clock, end)
    return
  }

  var clock = @clock, accesses = 0, misses = 0
  while clock < end {
    line = @generator.next_line(pattern)
    observe(line)
    accesses += 1
    clock += @workload.work
    if not cache.access(line, @window) {
      misses += 1
      clock += @workload.penalty
    }
  }

  @clock = clock
  @counters.add(Counters { accesses, misses })
}

// Says whether all that's new in the cache is one task's data, in the ways of its mask.
spec fn only_adds(before: Cache, after: Cache, mask: Mask, task: Int) -> Bool {
  every set in 0..before.geometry.sets {
    every way in 0..32 {
      after.line_at(set, way) == before.line_at(set, way)
        or (has_way(mask, way) and owner_of(after.line_at(set, way)) == task)
    }
  }
}
