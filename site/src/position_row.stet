// One position on a mooring, with the part that's in it.
import icons { Icon }
import widgets/menus
import ../../src/survey { PositionSurvey }
import ./badges { VerdictBadge }
import ./part_forms { EditPartDialog }

pub view PositionRow(position: PositionSurvey, is_harbormaster: Bool) {
  var is_editing = false

  <li class="position">
    <h3>{position.name}</h3>
    part = position.part else return
    <p class="spec">
      "{part.details.tag} · {part.details.spec.text()} · discard below {part.details.spec.discard} mm"
    </p>
    if position.verdict is some(verdict) { <VerdictBadge verdict={verdict}/> }
    if is_harbormaster {
      <menus.Menu class="ghost icon" aria-label="More for {position.name}">
        view label() { <Icon name={icons.ellipsis}/> }
        <menus.MenuItem on.click={@is_editing = true}>"Edit part"</menus.MenuItem>
      </menus.Menu>
    }
    if @is_editing {
      <EditPartDialog part={part} on.close={@is_editing = false}/>
    }
  </li>
}
