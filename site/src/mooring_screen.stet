// One mooring.
import icons { Icon }
import ../../share/dates
import ../../src/account
import ../../src/logbook
import ../../src/moorings
import ./layout { Shell }
import ./logbook_screen { LogLines }
import ./mooring_forms { EditMooringDialog }
import ./part_forms { ListPartDialog }
import ./position_row { PositionRow }

view MooringScreen(id: Text) at "/moorings/{id}" in Shell {
  live me = await Server.account.me()
  live mooring = await Server.moorings.one(id)
  live history = await Server.logbook.lines(id, none)
  live details = @mooring.details
  var is_editing = false
  var is_listing = false

  <title>"Mooring {@details.name}"</title>
  <header>
    <hgroup>
      <h1>"Mooring {@details.name}"</h1>
      <p>{[@details.boat, @details.note].filter(it => not it.is_blank()).join(" · ")}</p>
    </hgroup>
    if @me.is_harbormaster {
      <button on.click={@is_editing = true}><Icon name={icons.calendar}/>"Edit or set lift"</button>
    }
    if @mooring.positions.any(it => it.part is not none) {
      <a class="button primary" href="/moorings/{id}/inspect">
        <Icon name={icons.ruler}/>"Enter readings"
      </a>
    }
  </header>
  <dl class="stats">
    <div>
      <dt>"Next lift"</dt>
      <dd>{dates.spelled(@details.next_lift)}</dd>
      <dd>{dates.from_today(@details.next_lift, @mooring.today)}</dd>
    </div>
  </dl>
  <section>
    <header>
      <h2>"From the buoy down"</h2>
      if @me.is_harbormaster {
        <button on.click={@is_listing = true}><Icon name={icons.plus}/>"List parts"</button>
      }
    </header>
    if @mooring.positions.is_empty() {
      <p class="empty">"The harbormaster hasn't listed this mooring's parts yet."</p>
    }
    <ol class="string">
      for position in @mooring.positions {
        <PositionRow position={position} is_harbormaster={@me.is_harbormaster}/>
      }
    </ol>
  </section>
  <section>
    <h2>"History"</h2>
    <LogLines lines={@history} about={id}/>
  </section>
  if @is_listing {
    <ListPartDialog mooring={@mooring} on.close={@is_listing = false}/>
  }
  if @is_editing {
    <EditMooringDialog mooring={@mooring} on.close={@is_editing = false}/>
  }
}
