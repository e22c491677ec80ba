// A page that has lost the server mustn't go on saying that the dome may be open.
import notices
import ../../share/site_time { beat }

const patience = beat * 4

// These outlast a screen, since Back draws it again with the answer that it last had.
var last_beat = Moment.epoch()
var heard_at = Clock.monotonic()
var good_until = Clock.monotonic()

fn hear(as_of: Moment) {
  if as_of > @last_beat { @good_until = Clock.monotonic() + patience }
  if as_of < @last_beat { @good_until = Clock.monotonic() }
  if as_of != @last_beat { @heard_at = Clock.monotonic() }
  @last_beat = as_of
}

// The time by the server's clock, since the device's may be wrong. It errs on the early side.
pub fn server_time() -> Moment { @last_beat + (Clock.monotonic() - @heard_at) }

// Follows an answer whose `as_of` moves on with each beat. It's lost once that stops, until the
// next one comes. Notices only bring that forward, since they can be dismissed, and there are none
// about queries while a save is unanswered.
pub helper keeping_contact(as_of: Moment?) {
  var has_lapsed = false
  pub live is_lost = @has_lapsed

  task count_down {
    restart on as_of

    hear(as_of else return)
    time_left = @good_until - Clock.monotonic()
    if time_left > 0s {
      @has_lapsed = false
      await sleep(time_left)
    }

    @has_lapsed = true
  }

  task heed_notices {
    run while notices.all.any(it => it.kind is :out_of_date | :saved_but_out_of_date)

    @has_lapsed = true
  }
}
