// The operator's screen: what the dome may do, and the limits that say so.
import ../../share/site_time
import ../../src/account
import ../../src/board { Board }
import ../../src/nights { Night }
import ./applied_limits { AppliedLimits }
import ./contact { keeping_contact }
import ./equipment_panel { EquipmentPanel }
import ./layout { Shell }
import ./night_charts { NightCharts }
import ./reading_panel { ReadingPanel }
import ./verdict_banner { MisdatedBanner, OutOfTouchBanner, VerdictBanner }

view TonightScreen() at "/" in Shell {
  live me = await Server.account.me()
  live night = await Server.nights.tonight()

  // An awaited query is asked before the script has come, so its answer could be of any age.
  live answer = Server.board.current()

  <title>"Tonight"</title>
  if @answer is some(current) {
    <Tonight current={current} night={@night} is_operator={@me.is_operator}/>
  } else {
    <h1>"Tonight"</h1>
    <p class="empty">"Waiting for the server's verdict."</p>
  }
}

view Tonight(current: Board, night: Night, is_operator: Bool) {
  live date = site_time.night_of(current.now)
  live link = keeping_contact(current.as_of)
  live is_out_of_touch = @link.is_lost

  <header>
    <hgroup>
      <h1>"Tonight"</h1>
      <p>"The night of {site_time.night_name(@date)}"</p>
    </hgroup>
    <p class="site-clock">
      <strong>{site_time.clock(current.now)}</strong><small>"Chile time"</small>
    </p>
  </header>
  <div class="tonight">
    if @is_out_of_touch {
      <OutOfTouchBanner since={current.now}/>
    } else if current.misdated is some(at) {
      <MisdatedBanner at={at}/>
    } else {
      <VerdictBanner current={current}/>
    }
    <aside>
      <ReadingPanel
        latest={if @is_out_of_touch { none } else { current.latest }}
        humidity={current.humidity}
        now={current.now}
        may_log={is_operator}
      />
      <EquipmentPanel current={current} may_tick={is_operator}/>
    </aside>
    <div class="details">
      if not @is_out_of_touch and current.misdated is none { <AppliedLimits current={current}/> }
      if not night.log.is_empty() {
        <section class="stack">
          <header class="row">
            <h2>"The night so far"</h2>
            <a class="end" href="/nights/{@date}">"Log and corrections"</a>
          </header>
          <NightCharts
            night={night}
            limits={current.applied.map(it => (it.in_force.measure, it.in_force.wording.limit))}
          />
        </section>
      }
    </div>
  </div>
}
