// The brief's rules, said of a whole list of readings, and proved of `follow` and `Watch.status`.
part of watch

spec fn is_below(sample: Sample, bound: Level) -> Bool {
  sample.level is some(level) and level < bound
}

pub spec fn are_in_order(samples: [Sample]) -> Bool {
  every later in 0..samples.size {
    every earlier in 0..later { samples[earlier].at <= samples[later].at }
  }
}

// Whether a wait that began at reading `first` still stands after `seen` readings. None since has
// been late, those during the wait were below the reopening limit, and the rest below the closing
// one.
spec fn wait_stands(limit: Limit, samples: [Sample], first: Int, seen: Int) -> Bool {
  0 <= first < seen <= samples.size and every i in first..seen {
    is_during_wait = samples[i].at - samples[first].at <= limit.wait()
    is_on_time = i == first or samples[i].at - samples[i - 1].at <= 30m
    is_on_time
      and is_below(samples[i], if is_during_wait { limit.reopen_below } else { limit.close_at })
  }
}

// The watch has the earliest wait that still stands, or none if none does.
spec fn Watch.has_followed(self, samples: [Sample], seen: Int) -> Bool {
  0 <= seen <= samples.size
    and @latest == (if seen == 0 { none } else { some(samples[seen - 1]) })
    and (@wait_began is none or any first in 0..seen {
      @wait_began == samples[first].at and wait_stands(@limit, samples, first, seen)
    })
    and (not are_in_order(samples) or every first in 0..seen {
      if wait_stands(@limit, samples, first, seen) {
        @wait_began is some(began) and began <= samples[first].at
      }
    })
}

spec fn is_fresh(samples: [Sample], now: Moment) -> Bool {
  samples.last() is some(latest) and now - latest.at <= 30m
}

pub proof fn clear_exactly_after_a_whole_wait(limit: Limit, samples: [Sample], now: Moment) {
  require are_in_order(samples)
  claim (follow(limit, samples).status(now) is :clear)
    == (is_fresh(samples, now) and any first in 0..samples.size {
      wait_stands(limit, samples, first, samples.size) and now - samples[first].at >= limit.wait()
    })
}

pub proof fn a_standing_wait_is_never_ignored(limit: Limit, samples: [Sample], now: Moment) {
  require are_in_order(samples)
  claim (follow(limit, samples).status(now) is :clear | :waiting(_))
    == (is_fresh(samples, now)
      and any first in 0..samples.size { wait_stands(limit, samples, first, samples.size) })
}

pub proof fn the_wait_runs_from_the_first_reading_that_counts(
  limit: Limit,
  samples: [Sample],
  now: Moment,
) {
  require are_in_order(samples)
  claim if follow(limit, samples).status(now) is :waiting(until) {
    any first in 0..samples.size {
      wait_stands(limit, samples, first, samples.size) and until == samples[first].at + limit.wait()
    }
  }

  claim if follow(limit, samples).status(now) is :waiting(until) {
    every first in 0..samples.size {
      if wait_stands(limit, samples, first, samples.size) {
        until <= samples[first].at + limit.wait()
      }
    }
  }
}

pub spec fn Watch.decides_as(self, other: Watch) -> Bool {
  @limit == other.limit and @latest == other.latest and @wait_began == other.wait_began
}

pub spec fn Watch.answers_as(self, other: Watch, now: Moment) -> Bool {
  @status(now) == other.status(now)
    and @soonest(now) == other.soonest(now)
    and @ceiling(now) == other.ceiling(now)
}

// No reading came in the 30 minutes after `gap`, so those before `first` can be left out.
pub proof fn what_came_before_a_gap_is_forgotten(
  limit: Limit,
  samples: [Sample],
  first: Int,
  gap: Moment,
  now: Moment,
) {
  require are_in_order(samples) and 0 <= first <= samples.size and now - gap > 30m
  require every i in 0..first { samples[i].at <= gap }
  require every sample in samples { sample.at <= gap or sample.at - gap > 30m }

  claim if samples.last() is some(latest) and latest.at > gap {
    follow(limit, samples[first..]).decides_as(follow(limit, samples))
  }

  claim follow(limit, samples[first..]).answers_as(follow(limit, samples), now)

  // No wait stands across the gap, and those after it are the same in both lists.
  rest = samples[first..]
  if samples.last() is some(latest) and latest.at > gap {
    resumed = samples.find_where(it => it.at > gap) else never
    prove every i in 0..resumed { not wait_stands(limit, samples, i, samples.size) }
    prove are_in_order(rest)
    prove every i in 0..rest.size {
      wait_stands(limit, rest, i, rest.size) == wait_stands(limit, samples, first + i, samples.size)
    }
  }
}

// ## The harm that must never happen

pub proof fn never_open_on_a_dangerous_or_missing_reading(
  limit: Limit,
  samples: [Sample],
  now: Moment,
) {
  claim if follow(limit, samples).status(now) is :clear | :waiting(_) {
    is_fresh(samples, now) and is_below(samples[samples.size - 1], limit.close_at)
  }
}

pub proof fn never_open_within_a_wait_of_one(limit: Limit, samples: [Sample], now: Moment) {
  require are_in_order(samples)
  claim if follow(limit, samples).status(now) is :clear {
    every sample in samples {
      is_below(sample, limit.close_at) or now - sample.at >= limit.wait()
    }
  }
}

// If the dome may open with some readings blank, it could have opened whatever they really were.
pub proof fn a_blank_never_helps(limit: Limit, logged: [Sample], actual: [Sample], now: Moment) {
  require are_in_order(actual) and logged.size == actual.size
  require every i in 0..logged.size {
    logged[i].at == actual[i].at and (logged[i].level is none or logged[i].level == actual[i].level)
  }

  claim if follow(limit, logged).status(now) is :clear {
    follow(limit, actual).status(now) is :clear
  }
}

// ## The banner's promise

// Whether `samples` are the first `seen`, which were in by `now`, and then others that kept coming
// on time and below `level` until `later`.
pub spec fn kept_below(
  samples: [Sample],
  seen: Int,
  level: Level,
  now: Moment,
  later: Moment,
) -> Bool {
  0 <= seen <= samples.size
    and now <= later
    and are_in_order(samples)
    and is_fresh(samples, later)
    and every i in 0..seen { samples[i].at <= now }
    and every i in seen..samples.size {
      is_on_time = samples[i].at == now or (i > 0 and samples[i].at - samples[i - 1].at <= 30m)
      now <= samples[i].at <= later and is_on_time and is_below(samples[i], level)
    }
}

// A limit whose wait has yet to begin needs the first of those readings at once.
pub proof fn clear_at_the_promised_time_and_no_sooner(
  limit: Limit,
  samples: [Sample],
  seen: Int,
  now: Moment,
  later: Moment,
) {
  require 0 <= seen <= samples.size and now.micros() <= 1 << 58  // as any server's time is

  spec promising = follow(limit, samples[..seen])

  require kept_below(samples, seen, promising.ceiling(now), now, later)
  require promising.status(now) is :clear | :waiting(_) or samples.get(seen)?.at == now

  claim (follow(limit, samples).status(later) is :clear) == (later >= promising.soonest(now))
}

// So the level is no lower than it has to be.
pub proof fn a_reading_at_the_ceiling_closes_it(limit: Limit, samples: [Sample]) {
  require samples.size > 0

  spec latest = samples[samples.size - 1]
  spec ceiling = follow(limit, samples[..samples.size - 1]).ceiling(latest.at)

  require are_in_order(samples) and latest.level is some(level) and level >= ceiling

  claim follow(limit, samples).status(latest.at) is :too_high
}
