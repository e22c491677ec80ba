// A page that has lost the server mustn't go on saying that the dome may be open.
import notices
import ../../share/site_time { beat }
import ./server_clock

const patience = beat * 4

// This outlasts a screen, since Back draws it again with the answer that it last had.
var good_until = Clock.monotonic()

fn hear(as_of: Moment) {
  match server_clock.hear(as_of) {
    :later => @good_until = Clock.monotonic() + patience

    // The screen was only drawn again, which says nothing of the server.
    :same => {}

    // This is an old answer that Back has brought, or else the server's clock was set back. There's
    // no telling which, so it isn't believed until a later beat follows.
    :earlier => @good_until = Clock.monotonic()
  }
}

// Follows an answer whose `as_of` moves on with each beat. It's lost once that stops, until the
// next one comes. Notices only bring that forward, since they can be dismissed, and there are none
// about queries while a save is unanswered.
pub helper keeping_contact(as_of: Moment?) {
  var has_lapsed = false
  pub live is_lost = @has_lapsed

  task count_down {
    restart on as_of

    hear(as_of else return)
    time_left = @good_until - Clock.monotonic()
    if time_left > 0s {
      @has_lapsed = false
      await sleep(time_left)
    }

    @has_lapsed = true
  }

  task heed_notices {
    run while notices.all.any(it => it.kind is :out_of_date | :saved_but_out_of_date)

    @has_lapsed = true
  }
}
