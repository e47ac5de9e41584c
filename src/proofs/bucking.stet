// Why no plan is worth more than the one that `buck` finds.
part of bucking

// Says that `best` is right for every height from `from` up.
spec fn is_solved(stem: Stem, offers: [Offer], best: [Best], from: Int) -> Bool {
  best.size == stem.top.units + 1
    and best[stem.top.units].value == 0
    and every at in max(from, 0)..stem.top.units { is_best(stem, offers, best, at, best[at]) }
}

spec fn is_best(stem: Stem, offers: [Offer], best: [Best], at: Int, choice: Best) -> Bool {
  is_reached(stem, offers, best, at, choice)
    and every offer in offers { beats(stem, offer, best, at, choice.value) }
}

// Says that the choice earns what it says, and no less than leaving this tenth of a foot.
spec fn is_reached(stem: Stem, offers: [Offer], best: [Best], at: Int, choice: Best) -> Bool {
  choice.value >= best[at + 1].value and match choice.log {
    some(log) => log.bottom.units == at
      and is_offered(stem, offers, log)
      and net(log) > 0
      and choice.value.units == net(log) + best[log.top.units].value.units
    none => choice.value == best[at + 1].value
  }
}

// Says that starting this offer's log at `at` can't earn more than `value`.
spec fn beats(stem: Stem, offer: Offer, best: [Best], at: Int, value: Amount) -> Bool {
  if cut(stem, offer, Feet.units(at)) returns some(log) {
    at < log.top.units < best.size
      and (net(log) <= 0 or net(log) + best[log.top.units].value.units <= value.units)
  } else {
    true
  }
}

proof fn none_is_better(stem: Stem, offers: [Offer], best: [Best], plan: [Log], from: Int) {
  require is_solved(stem, offers, best, 0), is_plan(stem, offers, plan)
  require 0 <= from <= stem.top.units, every log in plan { from <= log.bottom.units }
  decreases plan.size
  claim worth(plan) <= best[from].value.units

  if plan.size == 0 {
    higher_is_less(stem, offers, best, from, stem.top.units)
  } else {
    log = plan[0]
    none_is_better(stem, offers, best, plan[1..], log.top.units)
    higher_is_less(stem, offers, best, from, log.bottom.units)
    higher_is_less(stem, offers, best, log.bottom.units, log.top.units)
  }
}

proof fn higher_is_less(stem: Stem, offers: [Offer], best: [Best], low: Int, high: Int) {
  require is_solved(stem, offers, best, 0), 0 <= low <= high <= stem.top.units
  decreases high
  claim best[high].value <= best[low].value

  if low < high { higher_is_less(stem, offers, best, low, high - 1) }
}
