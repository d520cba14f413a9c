// Reads a scenario: the machine, the manager's settings and the tasks. README.md gives the format.
import settings { SizeBase }
import ./geometry { Geometry, SetCount, line_bytes, max_sets }
import ./kernel/demand { max_penalty }
import ./kernel/division { Division }
import ./kernel/opening { BadStart, Start, first_division }
import ./kernel/target { Fine, Percent, Target, max_fine, max_percent, max_work }
import ./kernel/tariff { Epochs, Tariff, max_epochs, max_refill }
import ./kernel/terms { Promise, Refusal, max_tasks }
import ./kernel/ways { max_ways }
import ./machine/machine { EpochCycles, max_epoch_cycles }
import ./machine/workload { Footprint, Pattern, Phase, Workload }

pub data Scenario {
  geometry: Geometry,
  first_division: Division,
  tariff: Tariff,
  sampled_sets: SetCount,
  epochs: Epochs,
  epoch_cycles: EpochCycles,
  seed: Int,
  names: List<Text>,
  workloads: List<Workload>,
  targets: List<Target?>,
}
  where first_division.terms.ways == geometry.ways
    and names.size == workloads.size == targets.size == first_division.terms.promises.size

// A mistake in the scenario. It has no line if it's in how the lines fit together.
pub data Invalid { line: Int?, message: Text }

const usual_penalty = 200

// A setting's highest value comes from the module whose type holds it. A default of 0 for `start`
// or `target` means that the task has none, and `value_of` fits two of the defaults to the cache.
table Setting | of_task: Bool | low: Int | high: Int        | default: Int {
  ways        | false         | 1        | max_ways         | 16
  sets        | false         | 1        | max_sets         | 2048
  classes     | false         | 1        | Int.max_value()  | 4
  sampled     | false         | 1        | 1024             | 32
  epochs      | false         | 1        | max_epochs       | 40
  cycles      | false         | 1        | max_epoch_cycles | 10_000_000
  refill      | false         | 0        | max_refill       | usual_penalty
  horizon     | false         | 1        | max_epochs       | 4
  fine        | false         | 0        | max_fine         | 100
  seed        | false         | 0        | Int.max_value()  | 1
  minimum     | true          | 0        | max_ways         | 0
  start       | true          | 1        | max_ways         | 0
  target      | true          | 1        | max_percent      | 0
  work        | true          | 1        | max_work         | 40
  penalty     | true          | 0        | max_penalty      | usual_penalty
}

// The settings that were given, for the machine or for one task.
type Values = Map<Setting, Int>

fn value_of(values: Values, setting: Setting) -> Int {
  values.get(setting) else match setting {
    :sampled => min(setting.default, value_of(values, :sets))
    :refill => setting.default * value_of(values, :sets)  // one usual miss for each line of a way
    else => setting.default
  }
}

// What the lines so far have said.
type Draft { values: Values = Map(), tasks: List<TaskDraft> = [] }

type TaskDraft {
  name: Text,
  values: Values = Map(),
  phases: List<Phase> = [],
  is_endless: Bool = false,
}

type BadLine { message: Text }

// Why lines that are each right don't fit together. `Draft.message_for` words them all.
type Misfit = too_many_sampled | no_phases(name: Text) | refused(Refusal) | bad_start(BadStart)

pub fn Scenario.parse(text: Str) -> Scenario uses nothing {
  var draft = Draft {}
  for index, line in text.trim_prefix("\u{feff}").lines() {
    (content, _) = line.cut('#')
    draft.add_line(content.words().list()) catch e {
      fail Invalid { line: index + 1, message: e.message }
    }
  }

  draft.finish() catch misfit {
    fail Invalid { line: none, message: draft.message_for(misfit) }
  }
}

fn Draft.add_line(edit self, words: [Str]) {
  keyword = words.first() else return
  if keyword == "task" { return @add_task(words[1..]) }
  if Setting.from_name(keyword) is some(setting) { return @set(setting, words[1..]) }

  is_timed = words.size > 2 and words[words.size - 2] == "for"
  pattern = parse_pattern(if is_timed { words[..words.size - 2] } else { words })
  epochs = if is_timed {
    parse_number("for", words.last_items(1), 1, max_epochs)
  } else {
    max_epochs
  }

  edit task = @tasks.last() else fail BadLine { message: "{keyword} has to follow a task line" }
  if task.is_endless {
    fail BadLine { message: "the phase before this one never ends" }
  }

  task.phases.push(Phase { pattern, epochs })
  task.is_endless = not is_timed
}

fn Draft.add_task(edit self, words: [Str]) {
  [name] = words else fail BadLine { message: "task takes a name of one word" }
  if name.char_list().any(char => char.is_unsafe_to_print()) {
    fail BadLine { message: "the name has a character that can't be printed" }
  }

  if @tasks.any(task => task.name == name) {
    fail BadLine { message: "there's already a task called {name}" }
  }

  if @tasks.size == max_tasks {
    fail BadLine { message: @message_for(:refused(:too_many_tasks)) }
  }

  @tasks.push(TaskDraft { name })
}

fn Draft.set(edit self, setting: Setting, words: [Str]) {
  value = parse_number(setting.name, words, setting.low, setting.high)
  if setting is :sets | :sampled and not value.is_power_of_two() {
    fail BadLine { message: "{setting.name} has to be a power of two" }
  }

  if not setting.of_task { return set_once(edit @values, setting, value) }
  edit task = @tasks.last()
    else fail BadLine { message: "{setting.name} has to follow a task line" }
  set_once(edit task.values, setting, value)
}

fn set_once(edit values: Values, setting: Setting, value: Int) {
  if values.has(setting) { fail BadLine { message: "{setting.name} is given twice" } }
  values[setting] = value
}

fn parse_number(name: Str, words: [Str], low: Int, high: Int) -> Int {
  if words is [word] and word.to_int() is some(number) and low <= number <= high { return number }
  fail BadLine { message: "{name} takes a whole number from {low} to {high}" }
}

fn parse_pattern(words: [Str]) -> Pattern? {
  match words {
    ["idle"] => none
    ["stream"] => :stream
    ["loop", size] => :cycle(parse_footprint(size))
    ["random", size] => :uniform(parse_footprint(size))
    ["skewed", size] => :skewed(parse_footprint(size))
    ["idle" | "stream", ..] => fail BadLine { message: "expected {words[0]} [for EPOCHS]" }
    ["loop" | "random" | "skewed", ..] => fail BadLine {
      message: "expected {words[0]} SIZE [for EPOCHS]",
    }
    else => fail BadLine { message: "{words[0]} isn't a setting or a phase" }
  }
}

fn parse_footprint(word: Str) -> Footprint {
  bytes = SizeBase.binary.parse_size(word)
  if bytes is some(size) and Footprint.of(size.ceil_div(line_bytes)) is some(lines) { return lines }
  fail BadLine { message: "a size is from 1 byte to 1T, as in 512K or 1.5M" }
}

fn Draft.finish(self) -> Scenario {
  geometry = Geometry { sets: value_of(@values, :sets), ways: value_of(@values, :ways) }
  sampled_sets = value_of(@values, :sampled)
  if sampled_sets > geometry.sets { fail Misfit.too_many_sampled }

  promises: List<Promise> = @tasks.map(task => value_of(task.values, :minimum))
  starts: List<Start> = @tasks.map(task => value_of(task.values, :start))
  division = first_division(geometry.ways, value_of(@values, :classes), promises, starts) catch e {
    match e {
      Refusal(refusal) => fail Misfit.refused(refusal)
      BadStart(bad) => fail Misfit.bad_start(bad)
    }
  }

  Scenario {
    geometry,
    first_division: division,
    tariff: Tariff { refill: value_of(@values, :refill), horizon: value_of(@values, :horizon) },
    sampled_sets,
    epochs: value_of(@values, :epochs),
    epoch_cycles: value_of(@values, :cycles),
    seed: value_of(@values, :seed),
    names: @tasks.map(task => task.name),
    workloads: @tasks.map(task => task.workload()),
    targets: @tasks.map(task => task.target(value_of(@values, :fine))),
  }
}

fn TaskDraft.workload(self) -> Workload {
  if @phases.is_empty() { fail Misfit.no_phases(@name) }
  Workload { work: value_of(@values, :work), penalty: value_of(@values, :penalty), phases: @phases }
}

fn TaskDraft.target(self, fine: Fine) -> Target? {
  percent = try Percent.of(value_of(@values, :target))
  Target { percent, work: value_of(@values, :work), fine }
}

fn Draft.message_for(self, misfit: Misfit) -> Text {
  (sets, ways) = (value_of(@values, :sets), value_of(@values, :ways))
  has_starts = @tasks.any(task => task.values.has(:start))
  match misfit {
    :too_many_sampled => "sampled is more than the cache's {sets} sets"
    :no_phases(name) => "the task {name} has no phases"
    :refused(:no_tasks) => "there are no tasks"
    :refused(:too_many_tasks) => "there are more than {max_tasks} tasks"
    :refused(:too_few_ways(needed)) if has_starts =>
      "the starts and minimums take {needed} ways, counting one for any tasks that have neither"
    :refused(:too_few_classes(needed)) if has_starts =>
      "the starts and minimums take {needed} classes, since a task that has either can't share"
    :refused(:too_few_ways(needed)) =>
      "keeping the minimums takes {needed} ways, counting one for any tasks that have none"
    :refused(:too_few_classes(needed)) =>
      "keeping the minimums takes {needed} classes, since a task that has one can't share"
    :bad_start(:below_minimum(task)) => "the start of {@tasks[task].name} is below its minimum"
    :bad_start(:ways_left_over(count)) =>
      "every task has a start, and they leave {count} of the {ways} ways in no class"
  }
}
