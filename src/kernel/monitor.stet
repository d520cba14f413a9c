// Estimates one task's misses at every size, by watching a few of the cache's sets.
//
// For each sampled set, the monitor keeps the lines that the set would hold if the task had the
// whole cache, latest first. A line that's found at depth d would have been a hit in more than d
// ways and a miss in fewer, so one count for each depth gives the misses at every size.
import /src/geometry { Geometry, Line, SetCount, no_line }
import ./curve { Curve, curve_of }
import ./ways { max_ways }

pub type Monitor {
  geometry: Geometry,
  stride: SetCount,  // One set in this many is sampled, starting with set 0.
  stacks: List<Line>,
  hits_at_depth: [Int; max_ways] = [0; max_ways],
  samples: Int = 0,
}

pub fn Monitor.new(geometry: Geometry, sampled_sets: SetCount) -> Monitor {
  require sampled_sets <= geometry.sets

  stacks = List.filled(sampled_sets * geometry.ways, no_line)
  Monitor { geometry, stride: geometry.sets / sampled_sets, stacks }
}

pub inline fn Monitor.observe(edit self, line: Line) {
  if line & u64(@stride - 1) == 0 { @sample(line) }
}

fn Monitor.sample(edit self, line: Line) {
  @samples += 1
  start = (@geometry.set_of(line) >> @stride.trailing_zeros()) * @geometry.ways

  // The line goes on top, and the others move down until the place where it was.
  var carried = line
  for depth in 0..@geometry.ways {
    swap(edit carried, edit @stacks[start + depth])
    if carried == line {
      @hits_at_depth[depth] += 1
      return
    }
  }
}

// Returns the estimated misses among all the `accesses` that the task made since the last call. The
// counts start again, but the lines are remembered. With no samples, the curve is zero.
pub fn Monitor.take_curve(edit self, accesses: Int) -> Curve {
  curve = curve_of(ways => {
    missed = @samples - @hits_at_depth[..ways].sum()
    if missed == 0 { 0 } else { accesses * missed / @samples }
  })

  @hits_at_depth.fill(0)
  @samples = 0
  curve
}
