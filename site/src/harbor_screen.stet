// The first screen lists the moorings.
import ../../src/account
import ../../src/moorings
import ./layout { Shell }
import ./mooring_forms { AddMooringDialog }

view HarborScreen() at "/" in Shell {
  live me = await Server.account.me()
  live listed = await Server.moorings.list()
  var is_adding = false

  <title>"Moorings"</title>
  <header>
    <h1>"Moorings"</h1>
    if @me.is_harbormaster {
      <button class="primary" on.click={@is_adding = true}>"Add a mooring"</button>
    }
  </header>
  <ul class="list">
    for mooring in @listed {
      <li><a href="/moorings/{mooring.id}">{mooring.details.name}</a></li>
    }
  </ul>
  if @is_adding { <AddMooringDialog on.close={@is_adding = false}/> }
}
