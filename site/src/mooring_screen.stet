// One mooring.
import icons { Icon }
import ../../share/dates
import ../../src/account
import ../../src/logbook
import ../../src/moorings
import ./layout { Shell }
import ./logbook_screen { LogLines }
import ./mooring_forms { EditMooringDialog }

view MooringScreen(id: Text) at "/moorings/{id}" in Shell {
  live me = await Server.account.me()
  live mooring = await Server.moorings.one(id)
  live history = await Server.logbook.lines(id, none)
  live details = @mooring.details
  var is_editing = false

  <title>"Mooring {@details.name}"</title>
  <header>
    <hgroup>
      <h1>"Mooring {@details.name}"</h1>
      <p>{[@details.boat, @details.note].filter(it => not it.is_blank()).join(" · ")}</p>
    </hgroup>
    if @me.is_harbormaster {
      <button on.click={@is_editing = true}><Icon name={icons.calendar}/>"Edit or set lift"</button>
    }
  </header>
  <dl class="stats">
    <div>
      <dt>"Next lift"</dt>
      <dd>{dates.spelled(@details.next_lift)}</dd>
      <dd>{dates.from_today(@details.next_lift, @mooring.today)}</dd>
    </div>
  </dl>
  <section>
    <h2>"History"</h2>
    <LogLines lines={@history} about={id}/>
  </section>
  if @is_editing {
    <EditMooringDialog mooring={@mooring} on.close={@is_editing = false}/>
  }
}
