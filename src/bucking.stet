// Divides a stem into its most valuable logs.
part proofs/bucking

import ./logs { Log, cut }
import ./market { Offer }
import ./stems { Stem }
import ./units { Amount, Feet }

// The best use of all the wood above some height: what it earns, and the log that starts right
// there, if one does.
data Best { value: Amount = 0, log: Log? = none }

// Returns the logs that earn the owner most, from the stump up. A log may start at any tenth of a
// foot, and wood may be left between logs. Of two equal choices it takes the one that starts lower,
// and then the earlier offer.
pub fn buck(stem: Stem, offers: [Offer]) -> List<Log> {
  claim succeeds == has_volumes(stem, offers, 0)
  claim if succeeds { is_plan(stem, offers, result) }
  claim if succeeds {
    every other: List<Log> {
      if is_plan(stem, offers, other) { worth(other) <= worth(result) }
    }
  }

  claim if succeeds {
    every log in result { net(log) > 0 }
  }

  best = best_by_height(stem, offers)
  var plan = List<Log>(), at = 0
  while at < stem.top.units {
    invariant every log in plan { log.top.units <= at }
    invariant worth(plan) + best[at].value.units == best[0].value.units

    if best[at].log is some(log) {
      plan.push(log)
      at = log.top.units
    } else {
      at += 1
    }
  }

  prove every other: List<Log> {
    if is_plan(stem, offers, other) { worth(other) <= best[0].value.units }
  } by {
    none_is_better(stem, offers, best, other, 0)
  }

  plan
}

// Works down from the top, so that the best use of the wood above a log is always known.
fn best_by_height(stem: Stem, offers: [Offer]) -> List<Best> {
  claim succeeds == has_volumes(stem, offers, 0)
  claim if succeeds { is_solved(stem, offers, result, 0) }

  var best = List.filled(stem.top.units + 1, Best {})
  for at in reverse 0..stem.top.units {
    // Every height above this one is settled.
    invariant is_solved(stem, offers, best, at)

    // None of them has a permitted log that's off its table.
    invariant has_volumes(stem, offers, at)

    best[at] = best_at(stem, offers, best, Feet.units(at))
  }

  best
}

fn best_at(stem: Stem, offers: [Offer], best: [Best], bottom: Feet) -> Best {
  require bottom < stem.top, best.size == stem.top.units + 1
  claim succeeds == every offer in offers { not logs.is_off_table(stem, offer, bottom) }
  claim if succeeds { is_best(stem, offers, best, bottom.units, result) }

  var choice = Best { value: best[bottom.units + 1].value }
  for offer in offers {
    log = cut(stem, offer, bottom) else continue
    if log.value() <= 0 { continue }

    value = log.value() + best[log.top.units].value
    if value > choice.value or (value == choice.value and choice.log is none) {
      choice = Best { value, log }
    }
  }

  choice
}

// Says that every permitted log that starts at `from` or higher is on its volume table.
pub spec fn has_volumes(stem: Stem, offers: [Offer], from: Int) -> Bool {
  every bottom: Feet {
    if bottom.units >= from {
      every offer in offers { not logs.is_off_table(stem, offer, bottom) }
    }
  }
}

// Says that the offers permit each of these logs, and that each ends before the next begins.
pub spec fn is_plan(stem: Stem, offers: [Offer], plan: [Log]) -> Bool {
  (every log in plan { is_offered(stem, offers, log) }) and every i in 0..plan.size {
    every j in i + 1..plan.size { plan[i].top <= plan[j].bottom }
  }
}

pub spec fn is_offered(stem: Stem, offers: [Offer], log: Log) -> Bool {
  stem.stump <= log.bottom < log.top <= stem.top
    and any offer in offers { is_log_for(stem, offer, log) }
}

// Says that this is just the log that `cut` gives for the offer, where the log starts.
pub spec fn is_log_for(stem: Stem, offer: Offer, log: Log) -> Bool {
  cut(stem, offer, log.bottom) returns some(same) and same == log
}

// What the logs earn the owner, in an Amount's units.
pub spec fn worth(plan: [Log]) -> Int { plan.sum(log => net(log)) }

pub spec fn net(log: Log) -> Int {
  a = log.account
  a.gross.units - a.defects.units - a.felling.units - a.hauling.units - a.margin.units
}
