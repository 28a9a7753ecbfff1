// One part: its chart, how its projection was worked out, and all its readings.
import icons { Icon }
import widgets/menus
import ../../share/part_survey { PartSurvey }
import ../../share/wear
import ../../src/account
import ../../src/logbook
import ../../src/part_record { Fitting, PartRecord }
import ./badges { VerdictBadge }
import ./layout { Shell }
import ./logbook_screen { History }
import ./move_dialog { MoveDialog, put_ashore }
import ./part_forms { EditPartDialog }
import ./part_readings { PartReadings }
import ./wear_chart { WearChart }
import ./working { Working }

view PartScreen(id: Text) at "/parts/{id}" in Shell {
  live me = await Server.account.me()
  live record = await Server.part_record.one(id)
  live history = await Server.logbook.lines(id, none)
  live details = @record.part.details
  live fitting: Fitting? = if @record.location is :fitted(it) { it } else { none }

  <title>{@details.tag}</title>
  <header>
    <hgroup>
      <h1>
        "{@details.tag} "
        if @fitting is some(it) { <VerdictBadge verdict={it.verdict}/> }
      </h1>
      <p>
        "{@details.spec.text()} · "
        match @record.location {
          :in_store => "In the store"
          :scrapped => "Scrapped"
          :fitted(it) => {
            "{it.position} on "
            <a href="/moorings/{it.mooring_id}">"mooring {it.mooring}"</a>
            if it.is_on_deck { ", which is on deck" }
          }
        }
      </p>
    </hgroup>
    <PartActions record={@record} is_harbormaster={@me.is_harbormaster}/>
  </header>
  <div class="wear">
    <section>
      <h2>"Thickness, in mm"</h2>
      <WearChart part={@record.part} today={@record.today} next_lift={@fitting?.next_lift}/>
    </section>
    <section>
      <h2>"How it's wearing"</h2>
      <Working part={@record.part} today={@record.today} next_lift={@fitting?.next_lift}/>
    </section>
  </div>
  <PartReadings record={@record}/>
  <History lines={@history} about={id}/>
}

view PartActions(record: PartRecord, is_harbormaster: Bool) {
  live part = record.part
  live is_scrapped = record.location is :scrapped
  var moving: PartSurvey? = none
  var is_editing = false

  <div class="row">
    if not @is_scrapped and not wear.is_worn_out(@part.inspections, @part.details.spec.discard) {
      <button on.click={@moving = @part}>
        <Icon name={icons.arrow_left_right}/>"Move to a mooring"
      </button>
    }
    if is_harbormaster or not @is_scrapped {
      <menus.Menu class="icon" aria-label="More">
        view label() { <Icon name={icons.ellipsis}/> }
        if record.location is not :in_store {
          <menus.MenuItem on.click={await put_ashore(@part, :keep)}>
            "Send to the store"
          </menus.MenuItem>
        }
        if not @is_scrapped {
          <menus.MenuItem on.click={await put_ashore(@part, :scrap)}>"Scrap"</menus.MenuItem>
        }
        if is_harbormaster {
          <menus.MenuItem on.click={@is_editing = true}>"Edit part"</menus.MenuItem>
        }
      </menus.Menu>
    }
  </div>
  if @moving is some(seen) { <MoveDialog part={seen} on.close={@moving = none}/> }
  if @is_editing {
    <EditPartDialog key={@part.id} part={@part} on.close={@is_editing = false}/>
  }
}
