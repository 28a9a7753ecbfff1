// The sheet that a deckhand fills in while a mooring is on deck.
import form_state
import router
import time { Date }
import widgets/toasts
import ../../share/dates
import ../../share/gear { Millimeters, Thickness }
import ../../share/slips
import ../../share/wear { Measurement }
import ../../src/moorings
import ../../src/readings
import ../../src/survey { MooringSurvey, PartSurvey }
import ./badges { OnDeckBadge, VerdictBadge }
import ./layout { Field, Shell }
import ./lift_panel { RaiseButton }
import ./working { doubt }

// If the lift is this near or has passed, it's probably the one that's under way. A part that's
// sound for that lift may not last until the one after.
const days_to_be_this_lift = 30

// `has_left` is whether the part has come off the mooring since the sheet was opened.
data Line { key id: Text, position: Text, part: PartSurvey, has_left: Bool = false }

view InspectionScreen(id: Text) at "/moorings/{id}/inspect" in Shell {
  live mooring = await Server.moorings.one(id)
  var begun_on: Date? = none
  var chosen_day = ""  // Stet puts no typing back if a field has changed a record, such as a Date.
  live usual_day = @begun_on else @mooring.today
  var drawn: List<Line> = []
  live lines = lines_for(@mooring, @drawn)

  task remember_lines {
    restart on @mooring

    @drawn = @lines
  }

  // The day of the first figure goes in a field, since a reload brings back fields and not vars.
  fn begin() {
    if @begun_on is none {
      await form_state.enter("sheet", "begun_on", @mooring.today.text())
    }
  }

  <title>"Inspect {@mooring.details.name}"</title>

  // allow(unchecked-edit): It only adds readings, and suggests today as their day.
  <form
    id="sheet"
    key={id}
    class="sheet"
    on.submit={
      count = await Server.readings.record(form)
      toasts.show("Saved {count.with_noun("reading", "readings")}.", kind: :success)
      form.reset()
      router.push("/moorings/{id}")
    }
  >
    <hgroup>
      <h1>
        "Inspect {@mooring.details.name}" if @mooring.is_on_deck { <OnDeckBadge/> }
      </h1>
      <p>"Measure each part where it's thinnest. Leave blank any that you didn't measure."</p>
    </hgroup>
    if not @mooring.is_on_deck
        and time.days_between(@mooring.today, @mooring.details.next_lift) <= days_to_be_this_lift {
      <div class="alert warning near-lift">
        <p>
          "The next lift is still set for {dates.spelled(@mooring.details.next_lift)}. If this is that lift, raise the mooring, so that its parts are judged by the one after."
        </p>
        <RaiseButton mooring={@mooring}/>
      </div>
    }
    <input hidden name="begun_on" aria-label="Begun on" on.input={@begun_on = Date.parse(value)}/>
    <Field
      label="Day of the inspection"
      class="day"
      type="date"
      name="day"
      value={@usual_day}
      on.input={@chosen_day = value.text()}
      required
    />
    <ol>
      for i, line in @lines {
        <SheetRow
          row={i}
          line={line}
          mooring={@mooring}
          day={Date.parse(@chosen_day) else @usual_day}
          on.type={await begin()}
        />
      }
    </ol>
    <footer>
      <button type="button" on.click={router.push("/moorings/{id}")}>"Cancel"</button>
      <button class="primary">"Save readings"</button>
    </footer>
  </form>
}

// The mooring's parts, and then any that it had earlier. A worn part is often replaced before the
// sheet is sent, and its figure mustn't go with its row.
fn lines_for(mooring: MooringSurvey, earlier: [Line]) -> List<Line> {
  fitted = mooring.positions.filter_map(it => {
    part = try it.part
    Line { id: part.id, position: it.name, part }
  })

  gone = earlier.filter(line => not fitted.any(it => it.id == line.id))
  fitted + gone.map(line => Line { ..line, has_left: true })
}

// It shows what the verdict would be as the figure is typed, while the part is still within reach.
view SheetRow(row: Int, line: Line, mooring: MooringSurvey, day: Date, on.type) {
  var typed: Text? = none
  live part = line.part
  live spec = @part.details.spec

  if line.has_left and @typed is none { return }
  <li>
    <div>
      <strong>{line.position}</strong>
      <small>"{@part.details.tag} · {@spec.text()} · discard below {@spec.discard} mm"</small>
      <small>
        if wear.last_inspection(@part.inspections) is some(last) {
          "Last {last.thickness} mm, on {dates.spelled(last.day)}"
        } else {
          "Never measured"
        }
      </small>
    </div>
    <output>
      if line.has_left {
        <span class="badge warning">"Taken off"</span>
      } else if typed_reading(day, @typed else "") is some(reading) {
        <Preview part={@part} mooring={mooring} reading={reading}/>
      }
    </output>
    <input type="hidden" name="lines[{row}].part_id" value={line.id}/>
    <fieldset name="lines[{row}].thickness">
      <div class="input">
        <input
          name="lines[{row}].thickness"
          aria-label="Thickness of {@part.details.tag}"
          inputmode="decimal"
          autocomplete="off"
          on.input={
            @typed = value
            on.type()
          }
        />
        <span>"mm"</span>
      </div>
    </fieldset>
  </li>
}

view Preview(part: PartSurvey, mooring: MooringSurvey, reading: Measurement) {
  live discard = part.details.spec.discard
  live measurements = part.inspections + [reading]
  live verdict = wear.verdict(
    @measurements, part.stays, part.details.spec, part.measure_from, mooring.details.next_lift,
    mooring.today,
  )
  live good_until = wear.projection(@measurements, part.stays, @discard)?.good_until(@discard)

  if slips.is_too_thick(reading.thickness, part.details.spec) {
    <span class="badge warning">"Check the figure"</span>
    return
  }

  if slips.in_day(reading.day, mooring.today) is not none {
    <span class="badge warning">"Check the day"</span>
    return
  }

  <VerdictBadge verdict={@verdict}/>
  if @verdict is not :worn_out and @good_until is some(day) {
    <small>"Good until {dates.spelled(day)}"</small>
  }
  if @verdict is not :worn_out and doubt(@measurements) is some(reason) {
    <small class="doubt">{reason}</small>
  }
}

fn typed_reading(day: Date, typed: Str) -> Measurement? {
  Measurement { day, thickness: try Thickness.of(try Millimeters.read(typed.trim())) }
}
