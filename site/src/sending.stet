// Sending a reading to the server.
import time { TimeOfDay }
import ../../share/weather { Conditions }
import ../../src/board
import ../../src/readings { Remark }
import ./server_clock

// Any other refusal is a failure, which the form shows by itself.
pub type Reply = logged | minute_taken(at: TimeOfDay, message: Text)

pub fn send(conditions: Conditions, note: Remark, taken_at: TimeOfDay?) -> Reply {
  if taken_at is some(typed) { return await send_timed(conditions, note, typed) }
  await send_as_now(conditions, note)
  :logged
}

fn send_timed(conditions: Conditions, note: Remark, taken_at: TimeOfDay) -> Reply {
  await Server.readings.log(conditions, note, taken_at, none) catch error {
    if error.code != "minute_taken" { fail error }
    return :minute_taken(taken_at, error.message)
  }

  :logged
}

// This says when the reading was sent, so that the server can refuse one that's held up.
fn send_as_now(conditions: Conditions, note: Remark) {
  since_pressed = Stopwatch()
  await Server.readings.log(conditions, note, none, server_clock.now()) catch error {
    if error.code != "held_up" { fail error }

    // A prompt reading looks late if the server's clock has just been set, or the device has been
    // asleep. So ask the time afresh, and let the server judge once more.
    current = await Server.board.current() catch _ { fail error }
    await Server.readings.log(conditions, note, none, current.as_of - since_pressed.elapsed())
  }
}

// The steady clock can stop while the device sleeps, and the other can be set back. So this goes by
// whichever has run further.
type Stopwatch { steady: MonotonicTime, wall: Moment }

fn Stopwatch.new() -> Stopwatch { Stopwatch { steady: Clock.monotonic(), wall: Clock.now() } }

fn Stopwatch.elapsed(self) -> Duration { max(Clock.monotonic() - @steady, Clock.now() - @wall) }
