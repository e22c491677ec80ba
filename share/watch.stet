// The rule at the heart of the book: what one limit allows, given the readings so far.
part watch_proofs

import ./weather { Level, Limit, Sample, shelf_life }

pub type Status =
  | clear
  | waiting(until: Moment)
  | too_high  // The wait can't begin until a reading is below the reopening limit.
  | missing   // The reading is blank or overdue, or there has never been one.

// What closed the dome, or made its wait start over.
pub type Cause = no_readings | gap(since: Moment) | reading(Sample)

// Follows one limit through the readings. It begins closed, since nothing is known yet.
pub type Watch {
  pub readonly limit: Limit,
  pub readonly latest: Sample? = none,

  // When the wait began. This stays once the wait is over, until the next closure.
  pub readonly wait_began: Moment? = none,

  // These two only explain the last closure, and decide nothing.
  pub readonly closed_by: Cause = :no_readings,
  pub readonly restarted_by: Sample? = none,
}

pub fn Watch.new(limit: Limit) -> Watch { Watch { limit } }

// Takes in the next reading.
pub fn Watch.observe(edit self, sample: Sample) {
  @catch_up(sample.at)
  is_calm = sample.level is some(level) and level < @limit.reopen_below
  is_bearable = sample.level is some(level) and level < @limit.close_at
  match @wait_began {
    none => if is_calm { @wait_began = sample.at }

    // A reading in the very minute that the wait ends still has to be calm.
    some(began) if sample.at - began <= @limit.wait() => if not is_calm { @restart(sample) }
    some(_) => if not is_bearable { @close(:reading(sample)) }
  }

  @latest = sample
}

fn Watch.close(edit self, cause: Cause) {
  (@wait_began, @closed_by, @restarted_by) = (none, cause, none)
}

fn Watch.restart(edit self, sample: Sample) { (@wait_began, @restarted_by) = (none, sample) }

pub fn Watch.status(self, now: Moment) -> Status {
  sample = @latest else return :missing
  if sample.level is none or now - sample.at > shelf_life { return :missing }
  began = @wait_began else return :too_high
  if now - began >= @limit.wait() { :clear } else { :waiting(began + @limit.wait()) }
}

// When the limit would be met, if readings kept coming below `ceiling(now)`.
pub fn Watch.soonest(self, now: Moment) -> Moment {
  match @status(now) {
    :clear => now
    :waiting(until) => until
    :too_high | :missing => now + @limit.wait()
  }
}

// What readings have to stay below, from this minute on. In the minute that a wait ends the limit
// is met, but a reading is still part of that wait.
pub fn Watch.ceiling(self, now: Moment) -> Level {
  is_past_wait = @wait_began is some(began) and now - began > @limit.wait()
  if @status(now) is :clear and is_past_wait { @limit.close_at } else { @limit.reopen_below }
}

// Lets time pass with no new reading, so that an overdue one is named as the cause.
pub fn Watch.catch_up(edit self, now: Moment) {
  claim @status(now) == (old self).status(now)

  if @latest is some(previous) and now - previous.at > shelf_life { @close(:gap(previous.at)) }
}

// `samples` go from oldest to newest.
pub fn follow(limit: Limit, samples: [Sample]) -> Watch {
  claim result.limit == limit and result.has_followed(samples, samples.size)

  var watch = Watch(limit)
  for seen, sample in samples {
    // After each reading, the watch has the earliest wait that still stands.
    invariant watch.limit == limit and watch.has_followed(samples, seen)

    watch.observe(sample)
  }

  watch
}
