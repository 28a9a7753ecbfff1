// One position on a mooring, with the part that's in it.
import icons { Icon }
import widgets/menus
import ../../src/survey { PartSurvey, PositionSurvey }
import ./badges { VerdictBadge }
import ./move_dialog { MoveDialog, put_ashore }
import ./part_forms { EditPartDialog }
import ./replace_dialog { ReplaceDialog }

// A dialog keeps what it was opened for, since the position may hold another part by the time it's
// sent.
type Errand = idle | replace(PositionSurvey) | move(PartSurvey) | change(part_id: Text)

pub view PositionRow(position: PositionSurvey, is_harbormaster: Bool) {
  var errand = Errand.idle
  live spec = position.part?.details.spec else position.opening.spec
  live needs_part = position.verdict?.is_marked() else true

  <li class="position">
    <div class="name">
      <h3>{position.name}</h3>
      <p>
        if position.part is some(part) { "{part.details.tag} · " }
        {@spec.text()}
      </p>
      if position.verdict is some(verdict) {
        <VerdictBadge verdict={verdict}/>
      } else {
        <span class="badge danger">"Missing"</span>
      }
    </div>
    <div class="actions">
      <button
        class.primary={@needs_part}
        aria-label="{if position.part is none { "Fill" } else { "Replace" }} {position.name}"
        on.click={@errand = :replace(position)}
      >
        if position.part is none { "Fill" } else { "Replace" }
      </button>
      <PositionMenu
        position={position}
        is_harbormaster={is_harbormaster}
        on.choose={@errand = value}
      />
    </div>
    match @errand {
      :idle => {}
      :replace(seen) => <ReplaceDialog position={seen} on.close={@errand = :idle}/>
      :move(part) => <MoveDialog part={part} on.close={@errand = :idle}/>
      :change(id) => if position.part is some(part) and part.id == id {
        <EditPartDialog part={part} on.close={@errand = :idle}/>
      }
    }
  </li>
}

view PositionMenu(position: PositionSurvey, is_harbormaster: Bool, on.choose: Errand) {
  part = position.part else return

  <menus.Menu class="ghost icon" aria-label="More for {position.name}">
    view label() { <Icon name={icons.ellipsis}/> }
    if position.verdict != :worn_out {
      <menus.MenuItem on.click={on.choose(:move(part))}>"Move to a mooring"</menus.MenuItem>
    }
    <menus.MenuItem on.click={await put_ashore(part, :keep)}>"Take off and keep"</menus.MenuItem>
    <menus.MenuItem on.click={await put_ashore(part, :scrap)}>"Take off and scrap"</menus.MenuItem>
    if is_harbormaster {
      <menus.MenuItem on.click={on.choose(:change(part.id))}>"Edit part"</menus.MenuItem>
    }
  </menus.Menu>
}
