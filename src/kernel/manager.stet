// The resource manager. After each epoch it looks for a better division, and changes to it only if
// that pays for refilling the ways that move.
import ./demand { Demand, Penalty }
import ./division { Division }
import ./grouping { Group, groupings, is_grouping, partings, present_groups }
import ./layout { fewest_cycles, lay_out }
import ./monitor { Sample }
import ./prediction { Prediction, helps_a_task, predict, saving_helps }
import ./target { Target }
import ./tariff { Tariff, free_refills }
import ./ways { Mask }

// A division that the manager considered. The saving and the cost are in cycles. `in_fines` is
// the part of the saving that's a fall in fines, and the rest is a fall in stalls.
pub data Proposal { division: Division, moved: Mask, saving: i128, in_fines: i128, cost: Int }

pub type Decision = changed(Proposal) | kept

pub type Manager {
  pub readonly tariff: Tariff,
  pub readonly demands: List<Demand>,
  pub readonly division: Division,
}

pub spec fn Manager.penalties(self) -> [Penalty] { @demands.map(demand => demand.penalty) }
pub spec fn Manager.targets(self) -> [Target?] { @demands.map(demand => demand.target) }

// It may begin in any division, and isn't told how that one was chosen.
pub fn Manager.new(
  take division: Division,
  tariff: Tariff,
  penalties: [Penalty],
  targets: [Target?],
) -> Manager {
  require penalties.size == targets.size == division.terms.task_count()
  claim result.division == old division and result.tariff == tariff
  claim result.penalties() == penalties and result.targets() == targets

  demands = List.filled_by(penalties.size, task => Demand(penalties[task], targets[task]))
  Manager { tariff, demands, division }
}

// Takes each task's sample of the epoch that has ended, and decides the next division.
pub fn Manager.end_epoch(edit self, samples: [Sample]) -> Decision {
  require samples.size == @demands.size

  // The division changes only when the predicted saving exceeds the cost of the moved ways.
  claim @division == old @division
    or (predict(old @division, @demands).loss() - predict(@division, @demands).loss())
        * @tariff.horizon
      > (old @division).moved_ways(@division).count_ones() * @tariff.refill

  // Nor does it change unless some task is predicted to lose less to misses.
  claim @division == old @division or helps_a_task(old @division, @division, @demands)

  // The decision says what happened, and the best proposal is taken whenever it pays.
  claim match result {
    :changed(best) => @division == best.division
      and best.moved == (old @division).moved_ways(@division)
      and best.cost == best.moved.count_ones() * @tariff.refill
      and best.saving > best.cost
    :kept => @division == old @division
  }

  // A change is priced truly, and nothing else that was tried would have gained more.
  claim if result is :changed(best) {
    before = Manager { ..self, division: old @division }
    is_priced(best, before)
      and gain(best) >= gain(before.resizing())
      and every groups in before.regroupings() {
        gain(best) >= gain(before.propose(groups, before.present()))
      }
  }

  // It never stays as it is while resizing or one of the groupings would pay.
  claim if result is :kept {
    gain(@resizing()) <= 0
      and every groups in @regroupings() { gain(@propose(groups, @present())) <= 0 }
  }

  // No change alters the promises, the targets or the stated costs.
  claim @division.terms == old @division.terms and @tariff == old @tariff
  claim @penalties() == (old self).penalties() and @targets() == (old self).targets()

  for task, latest in samples { @demands[task].learn(latest) }

  best = @best_proposal()
  if best.saving <= best.cost { return :kept }
  @division = best.division
  :changed(best)
}

// Explains why a division was kept. Each grouping is laid out for the greatest saving, whatever it
// costs. Of those that would save cycles, this returns the one that comes closest to paying.
pub fn Manager.unpaid_change(self) -> Proposal? {
  claim if result is some(change) { is_priced(change, self) and change.saving > 0 }
  claim if result is some(change) { helps_a_task(@division, change.division, @demands) }

  present = @present()
  var best: Proposal? = none
  for groups in [present_groups(@division, @demands)] + @regroupings() {
    if @gain_limit(groups, present, free_refills) <= 0 { continue }
    to_beat = best.map(rival => rival.saving - rival.cost) else i128.min_value()
    if @gain_limit(groups, present, @tariff) <= to_beat { continue }
    change = @price(lay_out(@division.terms, groups, @division, free_refills), present)
    if change.saving > 0 and change.saving - change.cost > to_beat { best = change }
  }

  best
}

// Returns the proposal that gains the most after its refill. Resizing the present groups is tried
// first, so that tasks are regrouped only if that's strictly better.
fn Manager.best_proposal(self) -> Proposal {
  claim is_priced(result, self)
  claim gain(result) >= gain(@resizing())
  claim every groups in @regroupings() { gain(result) >= gain(@propose(groups, @present())) }

  claim result == @resizing() or gain(result) > gain(@resizing())

  present = @present()
  var best = @resizing()
  for groups in @regroupings() {
    proposal = @propose(groups, present)
    if proposal.saving - proposal.cost > best.saving - best.cost { best = proposal }
  }

  best
}

// Laying out a parting for each of a thousand tasks takes seconds, so only those that could gain
// the most are tried.
const most_partings = 32

// Returns the other groupings to try. Those with more classes come first, so that they win a tie.
fn Manager.regroupings(self) -> List<List<Group>> {
  claim every groups in result { is_grouping(@division.terms, groups) }
  claim every groups in groupings(@division.terms, @demands) { result.has(groups) }

  var parted = partings(@division.terms, present_groups(@division, @demands), @demands)
  if parted.size > most_partings {
    cycles = parted.map(groups => fewest_cycles(groups, @division, @tariff))
    best_first = List.filled_by(parted.size, at => at).sorted_by(at => cycles[at])
    parted = best_first[..most_partings].map(at => parted[at])
  }

  (groupings(@division.terms, @demands) + parted).sorted_by(groups => -groups.size)
}

// Proposes new sizes for the classes, with the tasks that they have now.
fn Manager.resizing(self) -> Proposal {
  claim is_priced(result, self)

  @propose(present_groups(@division, @demands), @present())
}

// Most groupings couldn't pay in any order. For those it proposes no change, without a search.
fn Manager.propose(self, groups: [Group], present: Prediction) -> Proposal {
  proved require is_grouping(@division.terms, groups)
  proved require predict(@division, @demands) returns _ and present == predict(@division, @demands)
  claim is_priced(result, self)

  if @gain_limit(groups, present, @tariff) <= 0 {
    return Proposal { division: @division, moved: 0, saving: 0, in_fines: 0, cost: 0 }
  }

  @price(lay_out(@division.terms, groups, @division, @tariff), present)
}

// No layout of these groups gains more than this.
fn Manager.gain_limit(self, groups: [Group], present: Prediction, tariff: Tariff) -> i128 {
  proved require is_grouping(@division.terms, groups)

  present.loss() * tariff.horizon - fewest_cycles(groups, @division, tariff)
}

fn Manager.price(self, take division: Division, present: Prediction) -> Proposal {
  proved require division.terms == @division.terms
  proved require predict(@division, @demands) returns _ and present == predict(@division, @demands)
  claim is_priced(result, self)

  moved = @division.moved_ways(division)
  next = predict(division, @demands)
  saving = (present.loss() - next.loss()) * @tariff.horizon
  in_fines = (i128(present.fines) - next.fines) * @tariff.horizon
  proof if saving > 0 { saving_helps(@division, division, @demands) }
  Proposal { division, moved, saving, in_fines, cost: moved.count_ones() * @tariff.refill }
}

// This is slow, so a decision works it out once and passes it on as `present`.
fn Manager.present(self) -> Prediction { predict(@division, @demands) }

spec fn gain(proposal: Proposal) -> Int { proposal.saving - proposal.cost }

spec fn is_priced(proposal: Proposal, manager: Manager) -> Bool {
  before = predict(manager.division, manager.demands)
  after = predict(proposal.division, manager.demands)
  proposal.division.terms == manager.division.terms
    and proposal.moved == manager.division.moved_ways(proposal.division)
    and proposal.in_fines == (before.fines - after.fines) * manager.tariff.horizon
    and proposal.saving - proposal.in_fines
      == (before.stalls - after.stalls) * manager.tariff.horizon
    and proposal.cost == proposal.moved.count_ones() * manager.tariff.refill
    and (proposal.saving <= 0 or helps_a_task(manager.division, proposal.division, manager.demands))
}
