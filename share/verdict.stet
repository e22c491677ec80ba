// What the dome may do, given what each limit in force allows.
import ./watch { Status }

pub type Verdict =
  | open
  | waiting(until: Moment)
  | too_high
  | missing
  | no_limits  // With nothing to go by, the book doesn't say that the dome may open.

pub fn Verdict.is_closed(self) -> Bool { self is :waiting(_) | :too_high | :missing }

pub fn combine(statuses: [Status]) -> Verdict {
  claim (result is :open) == (statuses.size > 0 and every status in statuses { status is :clear })
  claim (result is :no_limits) == statuses.is_empty()

  // A reopening time is given just when only waits are left, and it's when the last of them ends.
  claim (result is :too_high | :missing)
    == (any status in statuses { status is :too_high | :missing })
  claim if result is :waiting(reopening) {
    statuses.has(:waiting(reopening)) and every status in statuses {
      status is :clear or (status is :waiting(until) and until <= reopening)
    }
  }

  if statuses.is_empty() { return :no_limits }
  if statuses.has(:too_high) { return :too_high }
  if statuses.has(:missing) { return :missing }
  if last_wait_end(statuses) is some(until) { :waiting(until) } else { :open }
}

fn last_wait_end(statuses: [Status]) -> Moment? {
  statuses.filter_map(status => if status is :waiting(until) { some(until) } else { none }).max()
}

// Each side of a trial begins with the same other limits, and `others` is how many they are.
pub proof fn no_limit_opens_what_another_keeps_closed(statuses: [Status], others: Int) {
  require 0 <= others <= statuses.size
  claim if combine(statuses[..others]).is_closed() { combine(statuses).is_closed() }
}
