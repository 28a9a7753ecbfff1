// The sheet that a deckhand fills in while a mooring is on deck.
import router
import time { Date }
import widgets/toasts
import ../../share/dates
import ../../share/gear { Millimeters, Thickness }
import ../../share/wear { Measurement }
import ../../src/moorings
import ../../src/readings
import ../../src/survey { MooringSurvey, PartSurvey }
import ./badges { VerdictBadge }
import ./layout { Field, Shell }

view InspectionScreen(id: Text) at "/moorings/{id}/inspect" in Shell {
  live mooring = await Server.moorings.one(id)
  var day: Date? = @mooring.today

  <title>"Inspect {@mooring.details.name}"</title>

  // allow(unchecked-edit): It only adds readings, and suggests today as their day.
  <form
    class="sheet"
    on.submit={
      count = await Server.readings.record(form)
      toasts.show("Saved {count.with_noun("reading", "readings")}.", kind: :success)
      form.reset()
      router.push("/moorings/{id}")
    }
  >
    <hgroup>
      <h1>"Inspect {@mooring.details.name}"</h1>
      <p>"Measure each part where it's thinnest. Leave blank any that you didn't measure."</p>
    </hgroup>
    <Field
      label="Day of the inspection"
      class="day"
      type="date"
      name="day"
      value={@mooring.today}
      on.input={@day = Date.parse("{value}")}
      required
    />
    <ol>
      for i, position in @mooring.positions {
        part = position.part else continue
        <SheetRow
          key={part.id}
          row={i}
          name={position.name}
          part={part}
          mooring={@mooring}
          day={@day}
        />
      }
    </ol>
    <footer>
      <button type="button" on.click={router.push("/moorings/{id}")}>"Cancel"</button>
      <button class="primary">"Save readings"</button>
    </footer>
  </form>
}

// It shows what the verdict would be as the figure is typed, while the part is still within reach.
view SheetRow(row: Int, name: Str, part: PartSurvey, mooring: MooringSurvey, day: Date?) {
  var typed = ""
  live spec = part.details.spec

  <li>
    <div>
      <strong>{name}</strong>
      <small>"{part.details.tag} · {@spec.text()} · discard below {@spec.discard} mm"</small>
      <small>
        if wear.last_inspection(part.inspections) is some(last) {
          "Last {last.thickness} mm, on {dates.spelled(last.day)}"
        } else {
          "Never measured"
        }
      </small>
    </div>
    <output>
      if preview(part, mooring, day, @typed) is some(verdict) { <VerdictBadge verdict={verdict}/> }
    </output>
    <input type="hidden" name="lines[{row}].part_id" value={part.id}/>
    <fieldset name="lines[{row}].thickness">
      <div class="input">
        <input
          name="lines[{row}].thickness"
          aria-label="Thickness of {part.details.tag}"
          inputmode="decimal"
          autocomplete="off"
          on.input={@typed = value}
        />
        <span>"mm"</span>
      </div>
    </fieldset>
  </li>
}

fn preview(part: PartSurvey, mooring: MooringSurvey, day: Date?, typed: Str) -> wear.Verdict? {
  thickness = try Thickness.of(try Millimeters.read(typed.trim()))
  measurements = part.inspections + [Measurement { day: try day, thickness }]
  wear.verdict(measurements, part.details.spec.discard, mooring.details.next_lift, mooring.today)
}
