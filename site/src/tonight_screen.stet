// The operator's screen: what the dome may do, and the limits that say so.
import ../../share/site_time
import ../../src/account
import ../../src/board
import ../../src/nights
import ./applied_limits { AppliedLimits }
import ./contact { keeping_contact }
import ./equipment_panel { EquipmentPanel }
import ./layout { Shell }
import ./night_charts { NightCharts }
import ./reading_panel { ReadingPanel }
import ./verdict_banner { MisdatedBanner, OutOfTouchBanner, VerdictBanner }

view TonightScreen() at "/" in Shell {
  live me = await Server.account.me()
  live current = await Server.board.current()
  live night = await Server.nights.tonight()
  live date = site_time.night_of(@current.now)
  live link = keeping_contact(@current.as_of)
  live is_out_of_touch = @link.is_lost

  <title>"Tonight"</title>
  <header>
    <hgroup>
      <h1>"Tonight"</h1>
      <p>"The night of {site_time.night_name(@date)}"</p>
    </hgroup>
    <p class="site-clock">
      <strong>{site_time.clock(@current.now)}</strong><small>"Chile time"</small>
    </p>
  </header>
  <div class="tonight">
    if @is_out_of_touch {
      <OutOfTouchBanner since={@current.now}/>
    } else if @current.misdated is some(at) {
      <MisdatedBanner at={at}/>
    } else {
      <VerdictBanner current={@current}/>
    }
    <aside>
      <ReadingPanel
        latest={if @is_out_of_touch { none } else { @current.latest }}
        humidity={@current.humidity}
        now={@current.now}
        may_log={@me.is_operator}
      />
      <EquipmentPanel current={@current} may_tick={@me.is_operator}/>
    </aside>
    <div class="details">
      if not @is_out_of_touch and @current.misdated is none { <AppliedLimits current={@current}/> }
      if not @night.log.is_empty() {
        <section class="stack">
          <header class="row">
            <h2>"The night so far"</h2>
            <a class="end" href="/nights/{@date}">"Log and corrections"</a>
          </header>
          <NightCharts
            night={@night}
            limits={@current.applied.map(it => (it.in_force.measure, it.in_force.wording.limit))}
          />
        </section>
      }
    </div>
  </div>
}
