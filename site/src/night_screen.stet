// The record of one night.
import time { Date }
import ../../share/site_time
import ../../share/words
import ../../src/account
import ../../src/nights
import ../../src/ticks { Ticked }
import ./layout { Shell }
import ./loss_table { LossTable }
import ./night_charts { NightCharts }
import ./reading_log { ReadingLog }
import ./timeline { Stretches }

view NightScreen(date: Date, edit correcting: Text? = none) at "/nights/{date}" in Shell {
  live me = await Server.account.me()
  live night = await Server.nights.one(date)
  live changes = await Server.ticks.during(date)

  <title>"The night of {site_time.short_night_name(date)}"</title>
  <h1>"The night of {site_time.night_name(date)}"</h1>
  if @night.log.is_empty() {
    <p class="empty">"This night has no readings."</p>
  } else {
    <dl class="stats">
      <div><dt>"Clear"</dt><dd>{words.length(@night.outcome.open)}</dd></div>
      <div><dt>"Closed"</dt><dd>{words.length(@night.outcome.closed)}</dd></div>
      <div><dt>"Closures"</dt><dd>"{@night.outcome.closures}"</dd></div>
      <div><dt>"Readings"</dt><dd>"{@night.log.size}"</dd></div>
    </dl>
    <NightCharts night={@night} limits={@night.stints.map(it => (it.measure, it.limit))}/>
    <section>
      <h2>"Closing and reopening"</h2>
      <Stretches spans={@night.outcome.spans}/>
    </section>
    <section>
      <h2>"Time lost"</h2>
      <LossTable lost={@night.lost} closed={@night.outcome.closed}/>
    </section>
    <section id="readings">
      <h2>"Readings"</h2>
      <ReadingLog log={@night.log} may_correct={@me.is_operator} correcting={edit @correcting}/>
    </section>
  }
  if not @changes.is_empty() { <EquipmentChanges changes={@changes}/> }
}

view EquipmentChanges(changes: List<Ticked>) {
  <section>
    <h2>"Equipment changes"</h2>
    <ol id="changes" class="list">
      for change in changes {
        verb = if change.is_in_use { "put in use" } else { "taken out of use" }
        <li>
          <div>
            <span>"{change.equipment} {verb}"</span>
            <small>"{change.operator}, {site_time.clock(change.at)}"</small>
          </div>
        </li>
      }
    </ol>
  </section>
}
