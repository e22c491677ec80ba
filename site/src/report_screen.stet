// The time lost over a range of nights.
import browser
import icons { Icon }
import router
import time { Date }
import ../../share/words
import ../../src/report { Report }
import ./layout { Field, Shell }
import ./loss_sheet
import ./loss_table { LossTable }

const usual_nights = 30

fn address(first: Date, last: Date) -> Href { "/nights/lost?first={first}&last={last}" }

view ReportScreen(first: Date? = none, last: Date? = none) at "/nights/lost" in Shell {
  live tonight = await Server.report.tonight()
  live last_night = last else @tonight
  live first_night = first else @last_night.plus_days(1 - usual_nights) else @last_night

  // This isn't awaited, so that a range that's refused leaves the form there to mend it.
  live answer = Server.report.over(@first_night, @last_night)

  task keep_in_address {
    run while first is none or last is none

    router.replace(address(@first_night, @last_night))
  }

  <title>"Time lost"</title>
  <header>
    <hgroup>
      <h1>"Time lost"</h1>
      <p>"Which limits kept the dome closed, by the ticks and limits of the time."</p>
    </hgroup>
  </header>
  <RangeForm first={@first_night} last={@last_night} key={(@first_night, @last_night)}/>
  if @answer.failure is some(error) {
    <p class="alert danger" role="alert">{error.message}</p>
  } else if @answer is some(found) {
    <Findings found={found} file_name="time-lost-{@first_night}-to-{@last_night}.csv"/>
  } else {
    <p class="muted" role="status">"Adding up the nights…"</p>
  }
}

fn show(first: Date, last: Date) { router.push(address(first, last)) }

// Dates that were typed and never shown mustn't come back beside another range's figures.
view RangeForm(first: Date, last: Date) {
  <form class="row range" data-never-store="" on.submit={show(form)}>
    <Field label="First night" name="first" type="date" value="{first}" required/>
    <Field label="Last night" name="last" type="date" value="{last}" required/>
    <button class="primary">"Show"</button>
  </form>
}

view Findings(found: Report, file_name: Str) {
  if found.nights == 0 {
    <p class="empty">"These nights have no readings."</p>
  } else {
    <dl class="stats">
      <div><dt>"Nights with readings"</dt><dd>"{found.nights}"</dd></div>
      <div><dt>"Clear"</dt><dd>{words.length(1m * found.open)}</dd></div>
      <div><dt>"Closed"</dt><dd>{words.length(1m * found.closed)}</dd></div>
      <div><dt>"Closures"</dt><dd>"{found.closures}"</dd></div>
    </dl>
    <section>
      <header class="row">
        <h2>"By limit"</h2>
        <button
          class="end"
          on.click={Files.download(File([loss_sheet.write(found.lost)], file_name))}
        >
          <Icon name={icons.download}/>"Download"
        </button>
      </header>
      <LossTable lost={found.lost} closed={1m * found.closed}/>
    </section>
  }
}
