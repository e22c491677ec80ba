// The time by the server's clock, since the device's may be wrong. Each answer about the present
// says which beat it's from, and contact.stet passes those on.

var last_beat = Moment.epoch()
var heard_at = Clock.monotonic()

// How a beat compares with the one that was heard before it.
pub type News = later | same | earlier

pub fn hear(as_of: Moment) -> News {
  // Hearing a beat again doesn't make it any newer.
  if as_of == @last_beat { return :same }
  is_later = as_of > @last_beat
  (@last_beat, @heard_at) = (as_of, Clock.monotonic())
  if is_later { :later } else { :earlier }
}

// This errs on the early side, since a beat is heard some time after it began.
pub fn now() -> Moment { @last_beat + (Clock.monotonic() - @heard_at) }
