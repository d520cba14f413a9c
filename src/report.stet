// The text that the command prints. Each function returns whole lines.
import unicode { Align, format_table }
import ./attainment { Times }
import ./kernel/division { Division }
import ./kernel/manager { Proposal }
import ./kernel/monitor { Sample }
import ./kernel/ways { Mask, WayCount, has_way }
import ./machine/machine { Counters }
import ./outcome { Outcome }

pub fn start(division: Division, names: [Text]) -> Text {
  "At the start:\n{classes(division, names)}\n"
}

pub fn change(epoch: Int, proposal: Proposal, names: [Text]) -> Text {
  "After epoch {epoch}, changed: {bargain(proposal)}\n{classes(proposal.division, names)}\n"
}

pub fn no_change(epoch: Int, unpaid: Proposal?) -> Text {
  reason =
    unpaid.map(change => bargain(change)) else "no division that was tried pays for its refill."
  "After epoch {epoch}, kept: {reason}\n\n"
}

pub fn estimates(epoch: Int, samples: [Sample], names: [Text], cache_ways: WayCount) -> Text {
  headings: List<Text> = List.filled_by(cache_ways + 1, ways => {
    if ways == 0 { "  ways" } else { "{ways}" }
  })

  var rows = List<List<Text>>()
  for task, sample in samples {
    var row: List<Text> = ["  {names[task]}"]
    for misses in sample.misses()[1..=cache_ways] {
      row.push(if sample.seen == 0 { "-" } else { "{misses}" })
    }

    rows.push(row)
  }

  "Estimated misses in epoch {epoch}:\n{task_table(headings, rows)}\n"
}

fn bargain(proposal: Proposal) -> Text {
  ways = counted(proposal.moved.count_ones(), "way")
  var saving = counted(proposal.saving, "cycle")
  if proposal.in_fines != 0 {
    in_stalls = proposal.saving - proposal.in_fines
    saving.add(" ({with_commas(in_stalls)} in stalls, {with_commas(proposal.in_fines)} in fines)")
  }

  "moving {ways} saves {saving} and costs {proposal.cost.with_commas()}."
}

// A saving may not fit in an Int, so these two stand in for Int's `with_noun` and `with_commas`.
fn counted(count: i128, noun: Str) -> Text {
  if count == 1 { "1 {noun}" } else { "{with_commas(count)} {noun}s" }
}

fn with_commas(count: i128) -> Text { "{count}".with_commas() }

fn classes(division: Division, names: [Text]) -> Text {
  cache_ways = division.terms.ways
  var rows: List<List<Text>> = [["  class", "mask", "", "ways", "tasks"]]
  for class, tasks in division.members() {
    mask = division.masks[class]
    rows.push([
      "{class}",
      "0x{mask.hex(cache_ways.ceil_div(4))}",
      picture(mask, cache_ways),
      "{mask.count_ones()}",
      tasks.map(task => names[task]).join(" "),
    ])
  }

  format_table(rows, [:right, :left, :left, :right])
}

// Way 0 is on the right, as it is in the number.
fn picture(mask: Mask, cache_ways: WayCount) -> Text {
  var text = ""
  for way in reverse 0..cache_ways {
    text.push(if has_way(mask, way) { '#' } else { '.' })
  }

  text
}

pub fn speeds(outcomes: [Outcome], names: [Text]) -> Text {
  var rows = List<List<Text>>()
  for task, outcome in outcomes {
    rows.push([
      names[task],
      miss_rate(outcome.shared),
      miss_rate(outcome.divided),
      speed_change(outcome.shared, outcome.divided),
    ])
  }

  task_table(["task", "misses shared", "misses divided", "speed"], rows)
}

fn miss_rate(counters: Counters) -> Text {
  if counters.accesses == 0 { "-" } else { "{percent(counters.misses, counters.accesses)}%" }
}

// Both machines ran for the same time, so a task's speed is the number of accesses that it made.
fn speed_change(shared: Counters, divided: Counters) -> Text {
  (before, after) = (shared.accesses, divided.accesses)
  if before == 0 { return "-" }
  size = percent((after - before).abs(), before)
  sign = if size == "0.0" { "" } else if after > before { "+" } else { "-" }
  "{sign}{size}%"
}

// This is empty if no task has a target.
pub fn targets(outcomes: [Outcome], names: [Text]) -> Text {
  var rows = List<List<Text>>()
  for task, outcome in outcomes {
    attainment = outcome.attainment else continue
    rows.push([
      names[task],
      "{attainment.target.percent}%",
      reached(attainment.total),
      "{attainment.epochs_met} of {outcome.epochs_worked}",
    ])
  }

  optional_table(["task", "target", "reached", "epochs met"], rows)
}

// This is empty if every task was sampled in each epoch that it worked in.
pub fn unsampled(outcomes: [Outcome], names: [Text]) -> Text {
  var rows = List<List<Text>>()
  for task, outcome in outcomes {
    if outcome.epochs_unsampled == 0 { continue }
    rows.push([names[task], "{outcome.epochs_unsampled} of {outcome.epochs_worked}"])
  }

  optional_table(["task", "epochs unsampled"], rows)
}

// A table that follows another, and is left out if it has no rows.
fn optional_table(take headings: List<Text>, take rows: List<List<Text>>) -> Text {
  if rows.is_empty() { "" } else { "\n{task_table(headings, rows)}" }
}

// Each row is a task's name and then its figures.
fn task_table(take headings: List<Text>, take rows: List<List<Text>>) -> Text {
  var alignments = List.filled(headings.size, Align.right)
  alignments[0] = :left
  rows.insert(0, headings)
  format_table(rows, alignments)
}

// This is empty if no target was missed in the epoch that has just ended.
pub fn missed_targets(epoch: Int, outcomes: [Outcome], names: [Text]) -> Text {
  var missed = List<Text>()
  for task, outcome in outcomes {
    attainment = outcome.attainment else continue
    if attainment.latest_miss is some(times) { missed.push("{names[task]} {reached(times)}") }
  }

  if missed.is_empty() { "" } else { "Missed targets in epoch {epoch}: {missed.join(", ")}\n\n" }
}

fn reached(times: Times) -> Text {
  if times.real == 0 { "-" } else { "{percent(times.alone, times.real)}%" }
}

fn percent(part: i128, whole: i128) -> Text { (100.0 * F64(part) / F64(whole)).to_fixed(1) }
