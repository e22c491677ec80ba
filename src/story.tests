// Generated stories. Each act goes through the real mutations and into the plain model, so that a
// test can compare the two.
import calls { CallError, Edit, Seen }
import random { Rng }
import time { TimeOfDay }
import server/saved_state { Tx }
import ../share/roles { Role }
import ../share/weather { Conditions, Level, Levels, Limit, Measure }
import ./board { Applied }
import ./equipment { Details }
import ./evidence
import ./handover
import ./limits { Wording }
import ./plain_book {
  moment, plain_start, Piece, PlainBook, PlainReading, PlainRevision, PlainTick,
}
import ./readings
import ./state { Reading, Revision, Signature, State, Tick }
import ./ticks

// There are few of each, so that readings often fall right on a limit, on the end of a wait, or on
// the last good minute of the one before. Calm levels are common, so that waits often end.
const pauses = [0, 0, 0, 1, 1, 4, 5, 5, 5, 5, 10, 20]
const delays = [1, 5, 10, 30, 31]
const clock_errors = [0, 0, 0, -1, -7, -45, -24 * 60, -25 * 60, 1, 7, 180, 48 * 60]
pub const levels: [Level?] = [5, 5, 5, 5, 5, 5, 5, 8.9, 9, 11.9, 12, 14.9, 15, none]

pub const drafts = [
  Limit { close_at: 15, reopen_below: 12, wait_minutes: 10 },
  Limit { close_at: 15, reopen_below: 9, wait_minutes: 5 },
  Limit { close_at: 12, reopen_below: 9, wait_minutes: 0 },
  Limit { close_at: 20, reopen_below: 15, wait_minutes: 40 },
]

pub data Story {
  rng: Rng,
  db: State = State {},
  model: PlainBook = PlainBook {},
  minute: Int = 60,
  changes: Int = 0,
  equipment_ids: List<Text> = [],
}

const engineers: [Str] = ["Ines", "Tomas", "Pablo"]

// It begins with each piece in use, in Ines's care, and with a limit.
pub fn Story.new(seed: Int) -> Story {
  var story = Story { rng: random.new(seed) }
  for name in engineers { story.db.names.insert("id of {name}", name) }
  for piece in Piece.all {
    var tx = story.engineers_tx(piece)
    id = equipment.add(edit story.db, edit tx, Details { name: piece.name, description: "" })
    story.equipment_ids.push(id)
    story.publish(piece, story.pick(Measure.all), story.pick(drafts))
    story.tick(piece, true)
  }

  story
}

pub fn Story.pick<T: Copy>(edit self, items: [T]) -> T { items[@rng.below(items.size)] }

// Each change comes a little later in its minute, so that its id sorts after the last one's.
pub fn Story.now(self) -> Moment { moment(@minute) + 100ms * @changes }

// The board's rows for one measure's limits.
pub fn Story.rows_for(self, measure: Measure) -> List<Applied> {
  board.current(@db, @now()).applied.filter(it => it.in_force.measure == measure)
}

fn Story.next_tx(edit self, role: Role, user_id: Text? = none) -> Tx {
  @changes += 1
  saved_state.fake_tx(user_id else role.name, @now(), role.rank)
}

fn Story.engineers_tx(edit self, piece: Piece) -> Tx {
  @next_tx(:engineer, "id of {@model.engineer_of(piece)}")
}

// Some time passes, and then somebody does something. Only with `hindsight` may that be about an
// earlier minute.
pub fn Story.go_on(edit self, hindsight: Bool = true) {
  @minute += @pick(pauses)
  (piece, measure) = (@pick(Piece.all), @pick(Measure.all))
  conditions = Conditions { wind: @pick(levels), humidity: @pick(levels) }
  match @rng.below(27) {
    0 | 1 if hindsight => @log(conditions, minutes_ago: @pick(delays))
    2 | 3 if hindsight => @correct_a_recent_reading(conditions.wind, conditions.humidity)
    4 | 5 => @tick(piece, @rng.chance(0.5))
    6 | 7 => @publish(piece, measure, @pick(drafts))
    8 => @withdraw(piece, measure)
    9 => @retire(piece, @rng.chance(0.7))
    10 => @hand_over(piece, @pick(engineers))
    11 if hindsight => @log(@pick_wind_only(), minutes_ago: @pick(delays))
    11..=15 => @log(@pick_wind_only())
    16 if hindsight => @correct_a_recent_reading(conditions.wind, none)
    else => @log(conditions)
  }
}

pub fn Story.pick_wind_only(edit self) -> Conditions {
  Conditions {
    wind: @pick(levels.filter(it => it is not none)),
    humidity: none,
    is_wind_only: true,
  }
}

pub fn Story.log(edit self, conditions: Conditions, minutes_ago: Int = 0) {
  minute = @minute - minutes_ago
  shown = TimeOfDay { hour: (10 + minute / 60) % 24, minute: minute % 60, second: 0, ms: 0 }
  taken_at = if minutes_ago > 0 { some(shown) } else { none }
  var tx = @next_tx(:operator)
  if @model.accepts_reading(minute, @minute) {
    readings.log(edit @db, edit tx, conditions, "As read.", taken_at, none)
  } else {
    expect readings.log(edit @db, edit tx, conditions, "As read.", taken_at, none) fails CallError(
      e
    ) and e.code == "minute_taken"
    expect @db.readings.size() == @model.readings.size
    if @rng.chance(0.5) { return }

    // An earlier release saved such readings, and they still count.
    saved = Reading { conditions, note: "As read.", signed: state.signature(tx) }
    @db.readings.insert((moment(minute), tx.new_id()), saved)
  }

  @model.readings.push(PlainReading { minute, conditions })
}

// A fake transaction's ids go back with its clock, which the store's don't. So once the clock has
// been set back, a reading is saved by hand.
pub fn Story.log_by_hand(edit self, conditions: Conditions, minutes_ago: Int = 0) {
  @changes += 1
  signed = Signature { user_id: "operator", at: @now() }
  minute = @minute - minutes_ago
  key = (moment(minute), "z{@changes.zero_pad(3)}")
  @db.readings.insert(key, Reading { conditions, note: "As read.", signed })
  @model.readings.push(PlainReading { minute, conditions })
}

fn Story.correct_a_recent_reading(edit self, wind: Level?, humidity: Level?) {
  number = @model.readings.size - 1 - @rng.below(3)
  wrong = @model.readings.get(number) else return
  if (wrong.conditions.wind, wrong.conditions.humidity) == (wind, humidity) { return }
  (at, id) = @db.readings.all().keys().sorted_by(key => key.1)[number]
  seen = evidence.bearing_on(@db, at, at).first_where(it => it.id == id) else panic("it was logged")
  var tx = @next_tx(:operator)
  readings.correct(edit @db, edit tx, Seen.of(seen), Levels { wind, humidity }, "A slip.")
  @model.correct(number, wind, humidity)
}

pub fn Story.tick(edit self, piece: Piece, is_in_use: Bool) {
  id = @equipment_ids[Int(piece)]
  var tx = @next_tx(:operator)
  if is_in_use and @model.retired.has(piece) {
    expect ticks.set(edit @db, edit tx, id, is_in_use) fails CallError { kind: :invalid, .. }
    return
  }

  ticks.set(edit @db, edit tx, id, is_in_use)
  @model.ticks.push(PlainTick { minute: @minute, piece, is_in_use })
}

fn Story.retire(edit self, piece: Piece, is_retired: Bool) {
  id = @equipment_ids[Int(piece)]
  var tx = @engineers_tx(piece)
  if is_retired and @model.is_in_use(piece, @minute) {
    expect equipment.set_retired(edit @db, edit tx, id, is_retired) fails CallError {
      kind: :invalid,
      ..,
    }

    return
  }

  equipment.set_retired(edit @db, edit tx, id, is_retired)
  if is_retired { @model.retired.add(piece) } else { @model.retired.swap_remove(piece) }
}

pub fn Story.publish(edit self, piece: Piece, measure: Measure, limit: Limit) {
  (id, reason) = (@equipment_ids[Int(piece)], "Reason {@changes}")
  change = Edit.of(limits.in_force(@db, id, measure)?.wording, some(Wording { limit, reason }))
  var tx = @engineers_tx(piece)
  _ = limits.publish(edit @db, edit tx, id, measure, change)
  @model.revisions.push(PlainRevision { minute: @minute, piece, measure, limit, reason })
  @model.changes.push((piece, :revised(measure, limit)))
}

pub fn Story.withdraw(edit self, piece: Piece, measure: Measure) {
  (id, reason) = (@equipment_ids[Int(piece)], "Braced.")
  seen = limits.in_force(@db, id, measure) else return
  var tx = @engineers_tx(piece)
  limits.withdraw(edit @db, edit tx, id, Seen.of(seen), reason)
  @model.revisions.push(PlainRevision { minute: @minute, piece, measure, limit: none, reason })
  @model.changes.push((piece, :revised(measure, none)))
}

// A fake transaction has no accounts, so this leaves out who may receive equipment.
fn Story.hand_over(edit self, piece: Piece, receiver: Str) {
  (id, giver) = (@equipment_ids[Int(piece)], @model.engineer_of(piece))
  var tx = @next_tx(:admin)
  handover.transfer(edit @db, edit tx, id, "id of {receiver}")
  if receiver != giver { @model.changes.push((piece, :handed_over(giver, receiver))) }
}

// Rewrites the story so far, as if the clock had often been wrong when a tick or a revision was
// made, from the minute `since` on. They keep their ids, as the store's would.
pub fn Story.misdate_changes(edit self, since: Int = 0) {
  (@model.ticks, @model.revisions) = ([], [])
  for (key, made) in @db.ticks.all().to_list() {
    (signed, minute) = @misdate(made.signed, since)
    @db.ticks.put(key, Tick { ..made, signed })
    @model.ticks.push(PlainTick { minute, piece: @piece_with(key.0), is_in_use: made.is_in_use })
  }

  for (key, made) in @db.revisions.all().to_list() {
    (signed, minute) = @misdate(made.signed, since)
    @db.revisions.put(key, Revision { ..made, signed })
    Revision { measure, limit, reason, .. } = made
    piece = @piece_with(key.0)
    @model.revisions.push(PlainRevision { minute, piece, measure, limit, reason })
  }
}

fn Story.piece_with(self, id: Text) -> Piece {
  Piece.all[@equipment_ids.find(id) else panic("it's one of the story's")]
}

// Also gives the minute that the model counts it from.
fn Story.misdate(edit self, signed: Signature, since: Int) -> (Signature, Int) {
  error = if signed.at < moment(since) { 0 } else { @pick(clock_errors) }
  entered = @db.readings.all().values().map(it => it.signed.at).sorted()
  minutes = entered.map(at => (at - moment(0)) / 1m)
  before = entered.count(at => at < signed.at)
  shown = (signed.at - moment(0)) / 1m + error
  (
    Signature { ..signed, at: signed.at + 1m * error },
    plain_start(shown, minutes[..before], minutes[before..]),
  )
}
