// Slow and plain versions of the hardware, for tests to compare it with.
import /src/geometry { Geometry, Line }
import /src/kernel/ways { Mask }
import ./machine { Counters }
import ./workload { Generator, Pattern, Workload }

// The plain cache notes when each slot was last used, and searches the slots one at a time.
type Slot { line: Line?, used_at: Int }
pub type PlainCache { sets: List<List<Slot>>, now: Int = 0 }

// Of the empty ways, the one that was emptied last is filled first. At the start, that's the top
// one.
pub fn PlainCache.new(geometry: Geometry) -> PlainCache {
  slots = List.filled(geometry.ways, Slot { line: none, used_at: 0 })
  var cache = PlainCache { sets: List.filled(geometry.sets, slots) }
  cache.flush(u32.max_value())
  cache
}

pub fn PlainCache.access(edit self, line: Line, mask: Mask) -> Bool {
  @now += 1
  edit slots = @sets[Int(line % u64(@sets.size))]
  allowed = ways_in(mask, slots.size)
  found = allowed.find_where(way => slots[way].line == line)
  chosen = found else allowed.find_min_by(way => slots[way].used_at) else panic("no ways")
  slots[allowed[chosen]] = Slot { line, used_at: @now }
  found is not none
}

pub fn PlainCache.flush(edit self, mask: Mask) {
  for way in ways_in(mask, @sets[0].size) {
    @now += 1
    for edit slots in @sets { slots[way] = Slot { line: none, used_at: -@now } }
  }
}

fn ways_in(mask: Mask, cache_ways: Int) -> List<Int> {
  List.filled_by(cache_ways, way => way).filter(way => (mask >> way) % 2 == 1)
}

// Finds what a task does in an epoch, by counting through its phases from the start.
pub fn pattern_in(workload: Workload, epoch: Size) -> Pattern? {
  var left = epoch % workload.phases.sum(phase => phase.epochs)
  for phase in workload.phases {
    if left < phase.epochs { return phase.pattern }
    left -= phase.epochs
  }

  panic("the phases are shorter than their sum")
}

// `due` is the cycle of the task's next access, counted from the start of the run.
type PlainCore { workload: Workload, generator: Generator, due: Int = 0 }

pub type PlainMachine {
  pub cache: PlainCache,
  cores: List<PlainCore>,
  pub readonly totals: List<Counters>,
}

pub fn PlainMachine.new(geometry: Geometry, workloads: [Workload], seed: Int) -> PlainMachine {
  cores = List.filled_by(workloads.size, task => {
    PlainCore { workload: workloads[task], generator: Generator(task, seed) }
  })

  PlainMachine { cache: PlainCache(geometry), cores, totals: List.filled(cores.size, Counters {}) }
}

// The tasks take turns of 2,000 cycles, each in the ways of its mask.
pub fn PlainMachine.run_epoch(edit self, epoch: Size, cycles: Int, masks: [Mask]) {
  for start in 0..cycles by 2000 {
    end = epoch * cycles + min(start + 2000, cycles)
    for task, edit core in @cores {
      while core.due < end {
        pattern = pattern_in(core.workload, epoch) else {
          core.due = end
          break
        }

        is_hit = @cache.access(core.generator.next_line(pattern), masks[task])
        core.due += core.workload.work + if is_hit { 0 } else { core.workload.penalty }
        @totals[task].accesses += 1
        @totals[task].misses += Int(not is_hit)
      }
    }
  }
}
