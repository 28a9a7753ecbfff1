// One position on a mooring, with the part that's in it.
import calls
import icons { Icon }
import time { Date }
import widgets/dialog
import widgets/menus
import ../../share/gear { Millimeters }
import ../../share/part_survey { PartSurvey }
import ../../share/wear
import ../../src/survey { PositionSurvey }
import ./badges { VerdictBadge }
import ./gear_drawing { Gear }
import ./move_dialog { MoveDialog, put_ashore }
import ./part_forms { EditPartDialog }
import ./position_forms { RenameDialog }
import ./replace_dialog { ReplaceDialog }
import ./wear_chart { WearChart }
import ./working { doubt }
import ../../src/positions

// A dialog keeps what it was opened for, since the position may hold another part by the time it's
// sent.
type Errand = idle | replace(PositionSurvey) | move(PartSurvey) | change(part_id: Text) | rename

pub view PositionRow(
  position: PositionSurvey,
  next_lift: Date,
  today: Date,
  is_harbormaster: Bool,
) {
  var errand = Errand.idle
  live spec = position.part?.details.spec else position.opening.spec
  live needs_part = position.verdict?.is_marked() else true

  <li class="position">
    <Gear
      class="drawing {badges.tone(position.verdict else :worn_out)}"
      kind={@spec.kind}
      is_missing={position.part is none}
    />
    <div class="name">
      <h3>{position.name}</h3>
      <p>
        if position.part is some(part) {
          <a href="/parts/{part.id}">{part.details.tag}</a>
          " · "
        }
        {@spec.text()}
      </p>
      if position.verdict is some(verdict) {
        <VerdictBadge verdict={verdict}/>
      } else {
        <span class="badge danger">"Missing"</span>
      }
      if position.verdict != :worn_out
          and position.part is some(part)
          and doubt(part.inspections) is some(reason) {
        <small class="doubt">{reason}</small>
      }
    </div>
    if position.part is some(part) {
      <div class="wear"><WearChart part={part} today={today} next_lift={next_lift} is_small/></div>
      <Figures part={part} next_lift={next_lift} today={today}/>
    }
    <div class="actions">
      <button
        class.primary={@needs_part}
        aria-label="{if position.part is none { "Fill" } else { "Replace" }} {position.name}"
        on.click={@errand = :replace(position)}
      >
        if position.part is none { "Fill" } else { "Replace" }
      </button>
      <PositionMenu
        position={position}
        is_harbormaster={is_harbormaster}
        on.choose={@errand = value}
      />
    </div>
    match @errand {
      :idle => {}
      :rename => <RenameDialog position={position} on.close={@errand = :idle}/>
      :replace(seen) => <ReplaceDialog position={seen} on.close={@errand = :idle}/>
      :move(part) => <MoveDialog part={part} on.close={@errand = :idle}/>
      :change(id) => if position.part is some(part) and part.id == id {
        <EditPartDialog key={id} part={part} on.close={@errand = :idle}/>
      }
    }
  </li>
}

view Figures(part: PartSurvey, next_lift: Date, today: Date) {
  live discard = part.details.spec.discard
  live last = wear.last_inspection(part.inspections)
  live projected = wear.projection(part.inspections, part.stays, @discard)
    ?.thickness_on(wear.horizon(next_lift, today))

  <dl class="figures">
    <Figure label="Last reading" thickness={@last?.thickness} discard={@discard}/>
    <Figure
      label={if next_lift < today { "By today" } else { "By the lift" }}
      thickness={@projected}
      discard={@discard}
    />
    <Figure label="Discard below" thickness={@discard} discard={@discard}/>
  </dl>
}

view Figure(label: Str, thickness: Millimeters?, discard: Millimeters) {
  <div>
    <dt>{label}</dt>
    if thickness is some(known) {
      <dd class.danger={known < discard}>"{known} mm"</dd>
    } else {
      <dd>"–"</dd>
    }
  </div>
}

view PositionMenu(position: PositionSurvey, is_harbormaster: Bool, on.choose: Errand) {
  live decision = calls.deciding_on(position.opening)

  fn remove() {
    detail = "The mooring will no longer be missing a part there."
    if await dialog.confirm(
      "Remove “{position.name}”?",
      detail,
      accept: "Remove it",
      is_destructive: true,
    ) {
      await Server.positions.remove(@decision.seen)
    }
  }

  if position.part is none and not is_harbormaster { return }
  <menus.Menu class="ghost icon" aria-label="More for {position.name}">
    view label() { <Icon name={icons.ellipsis}/> }
    if position.part is some(part) {
      if position.verdict != :worn_out {
        <menus.MenuItem on.click={on.choose(:move(part))}>"Move to a mooring"</menus.MenuItem>
      }
      <menus.MenuItem on.click={await put_ashore(part, :keep)}>"Take off and keep"</menus.MenuItem>
      <menus.MenuItem on.click={await put_ashore(part, :scrap)}>
        "Take off and scrap"
      </menus.MenuItem>
      if is_harbormaster {
        <menus.MenuItem on.click={on.choose(:change(part.id))}>"Edit part"</menus.MenuItem>
      }
    }
    if is_harbormaster {
      <menus.MenuItem on.click={on.choose(:rename)}>"Rename position"</menus.MenuItem>
      if position.part is none {
        <menus.MenuItem on.click={await remove()}>"Remove position"</menus.MenuItem>
      }
    }
  </menus.Menu>
}
