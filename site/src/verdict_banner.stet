// The verdict, large enough to read from across the control room.
import ../../share/site_time { clock, day_and_clock, night_of }
import ../../share/verdict { Verdict }
import ../../share/words
import ../../src/board { Board, Ceiling }
import ./dome_picture { DomePicture }

pub view VerdictBanner(current: Board) {
  <Banner
    tone={tone(current.verdict)}
    headline={headline(current.verdict)}
    is_open={current.verdict is :open}
    uncovered={if current.verdict is :no_limits { [] } else { current.uncovered }}
  >
    match current.verdict {
      :open => <p>"Close it if {spell(current.ceilings, "reaches").join(" or ")}."</p>
      :waiting(until) => {
        <p>
          "That's in {words.length(until - current.now)}, if {spell(current.ceilings, "stays below").join(" and ")}."
        </p>
        <p>"Keep logging, since a missing reading starts the wait over."</p>
      }
      :too_high | :missing => {
        <p>"It needs a reading with {spell(current.ceilings, "below").join(" and ")}."</p>
        <p>
          "If that came now and conditions held, it could open at "
          <strong>{clock(current.soonest)}</strong> "."
        </p>
      }
      :no_limits if current.choices.is_empty() => {
        <p>"Engineers have yet to add their equipment to " <a href="/book">"the book"</a> "."</p>
      }
      :no_limits => <p>"No equipment with limits is ticked, so the book can't say what's safe."</p>
    }
  </Banner>
}

pub view OutOfTouchBanner(since: Moment) {
  <Banner tone="closed" headline="No verdict: the server is out of reach" is_open={false}>
    <p>"This screen last heard from it at {clock(since)}. Don't take the weather to be safe."</p>
  </Banner>
}

pub view MisdatedBanner(at: Moment) {
  <Banner tone="closed" headline="Closed: the server's clock was set back" is_open={false}>
    <p>"It went back past the reading of {day_and_clock(at)}, so the log is out of order."</p>
    <p>
      "If the clock is right now, log that reading again with its true time. Then "
      <a href="/nights/{night_of(at)}">"correct the old one to a blank"</a> "."
    </p>
  </Banner>
}

view Banner(
  tone: Literal,
  headline: Str,
  is_open: Bool,
  uncovered: List<Text> = [],
  children: view(),
) {
  <div class="verdict tone-{tone}">
    <DomePicture is_open={is_open}/>
    <div>
      // A screen reader announces the two together.
      <div aria-live="assertive" aria-atomic="true">
        <h2>{headline}</h2>
        if caveat(uncovered) is some(sentence) { <p class="uncovered">{sentence}</p> }
      </div>
      children()
    </div>
  </div>
}

fn headline(said: Verdict) -> Text {
  match said {
    :open => "Clear to open"
    :waiting(until) => "Closed until {clock(until)}"
    :too_high => "Closed by the weather"
    :missing => "Closed: a reading is missing"
    :no_limits => "No verdict yet"
  }
}

fn caveat(uncovered: [Text]) -> Text? {
  last = try uncovered.last()
  others = uncovered[..uncovered.size - 1]
  if others.is_empty() {
    return "This verdict doesn't cover {last}, which has no limits."
  }

  "This verdict doesn't cover {others.join(", ")} or {last}, which have no limits."
}

table tone(said: Verdict) -> Literal {
  :open                 => "open"
  :waiting(_)           => "waiting"
  :too_high or :missing => "closed"
  :no_limits            => "idle"
}

// Gives phrases such as "wind stays below 12 m/s".
fn spell(ceilings: [Ceiling], verb: Str) -> List<Text> {
  ceilings.map(it => "{it.measure.name} {verb} {words.amount(it.measure, it.level)}")
}
