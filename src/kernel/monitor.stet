// Estimates one task's misses at every size, by watching a few of the cache's sets.
//
// For each sampled set, the monitor keeps the lines that the set would hold if the task had the
// whole cache, latest first. A line that's found at depth d would have been a hit in more than d
// ways and a miss in fewer, so one count for each depth gives the misses at every size.
import /src/geometry { Geometry, Line, SetCount, no_line }
import ./curve { Curve, curve_of, zero_curve }
import ./ways { max_ways }

// What a monitor saw in one epoch: `seen` of the task's accesses fell in the sampled sets.
pub data Sample { misses_by_set: List<Curve>, seen: Int, accesses: Int }

// Returns the estimate of the task's misses in the whole cache. It's zero if nothing was seen.
pub fn Sample.misses(self) -> Curve {
  if @seen == 0 { return zero_curve }
  curve_of(ways => @accesses * @misses_by_set.sum(misses => misses[ways]) / @seen)
}

type SampledSet {
  stack: [Line; max_ways] = [no_line; max_ways],
  hits_at_depth: [Int; max_ways] = [0; max_ways],
  seen: Int = 0,
}

pub type Monitor {
  geometry: Geometry,
  stride: SetCount,  // One set in this many is sampled, starting with set 0.
  sets: List<SampledSet>,
}

pub fn Monitor.new(geometry: Geometry, sampled_sets: SetCount) -> Monitor {
  require sampled_sets <= geometry.sets

  sets = List.filled(sampled_sets, SampledSet {})
  Monitor { geometry, stride: geometry.sets / sampled_sets, sets }
}

pub inline fn Monitor.observe(edit self, line: Line) {
  if line & u64(@stride - 1) == 0 { @record(line) }
}

fn Monitor.record(edit self, line: Line) {
  edit set = @sets[@geometry.set_of(line) >> @stride.trailing_zeros()]
  set.seen += 1

  // The line goes on top, and the others move down until the place where it was.
  var carried = line
  for depth in 0..@geometry.ways {
    swap(edit carried, edit set.stack[depth])
    if carried == line {
      set.hits_at_depth[depth] += 1
      return
    }
  }
}

// Ends an epoch in which the task made this many accesses. The counts start again, but the lines
// are remembered.
pub fn Monitor.take_sample(edit self, accesses: Int) -> Sample {
  var sample = Sample { misses_by_set: [], seen: 0, accesses }
  for edit set in @sets {
    sample.misses_by_set.push(curve_of(ways => set.seen - set.hits_at_depth[..ways].sum()))
    sample.seen += set.seen
    set.hits_at_depth.fill(0)
    set.seen = 0
  }

  sample
}
