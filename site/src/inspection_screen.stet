// The sheet on which a deckhand enters the readings for a mooring's parts.
part unsaved_sheet

import drafts
import editing { Draft }
import router
import time { Date }
import widgets/toasts
import ../../share/dates
import ../../share/gear { Thickness }
import ../../share/part_survey { PartSurvey }
import ../../share/slips
import ../../share/wear { Measurement }
import ../../src/inspection { Subject }
import ../../src/readings { SheetLine }
import ../../src/survey { MooringSurvey }
import ./badges { OnDeckBadge, VerdictBadge }
import ./harbor_day
import ./layout { ErrorCard, Field, Shell }
import ./lift_panel { RaiseButton }
import ./working { doubt }

// If the lift is this near or has passed, it's probably the one that's under way. A part that's
// sound for that lift may not last until the one after.
const days_to_be_this_lift = 30

view InspectionScreen(id: Text) at "/moorings/{id}/inspect" in Shell {
  live subject = await Server.inspection.subject(id)
  live today = harbor_day.today(@subject.today)
  live positions = @subject.mooring?.positions else []

  // A draft only comes back while all of its lines are there, so a part never loses its line.
  live parts = @positions.filter_map(it => it.part) + @subject.taken_off

  // allow(unchecked-edit): Its lines start blank, and only add readings.
  var draft = Draft.of(Sheet { lines: @parts.map(it => Line { part_id: it.id }) })
  var memory = Memory {}
  live day = @memory.day(@draft, @today)

  // A removed mooring only keeps its sheet for the sake of the figures on it.
  live has_sheet = @subject.mooring is not none or @memory.is_begun(@draft)

  // A refusal names `lines[i].thickness`, which is also that figure's place in the draft.
  fn save(sheet: Sheet, day: Date) -> Int {
    lines = sheet.lines.map(it => SheetLine { part_id: it.part_id, thickness: it.thickness })
    await Server.readings.record(day, lines)
  }

  fn leave() {
    if @subject.mooring is none { router.push("/") } else { router.push("/moorings/{id}") }
  }

  if @has_sheet {
    <title>"Inspect {@subject.name}"</title>
  } else {
    <ErrorCard message="That mooring isn't in the harbor's list."/>
  }

  // It's hidden rather than left out, since only a form that's drawn gets its draft back.
  // allow(unchecked-edit): It only adds readings, and suggests today as their day.
  <form
    edits={edit @draft}
    key={id}
    class="sheet"
    hidden={not @has_sheet}
    on.reset={@memory = Memory {}}
    on.submit={
      count = await save(form)
      toasts.show("Saved {count.with_noun("reading", "readings")}.", kind: :success)
      form.reset()
      leave()
    }
  >
    if @has_sheet { <Heading subject={@subject}/> }
    <drafts.Autosave name="sheet"/>
    <Field
      label="Day of the inspection"
      class="day"
      type="date"
      name="day"
      value={@day}
      on.input={@draft.chosen_day.set(value)}
      required
    />
    <ol>
      for i, line in @draft.lines {
        part = @parts.first_where(it => it.id == line.part_id.text()) else continue
        <SheetRow
          figure={edit @draft.lines[i].thickness}
          part={part}
          last_position={@memory.position(line)}
          mooring={@subject.mooring}
          day={Date.parse(@day)}
          today={@today}
          on.type={@memory.note_figure(edit @draft, i, value, @today)}
        />
      }
    </ol>
    <footer>
      <button
        type="button"
        on.click={
          form.reset()
          leave()
        }
      >
        "Cancel"
      </button>
      <button class="primary">"Save readings"</button>
    </footer>
  </form>
}

view Heading(subject: Subject) {
  <hgroup>
    <h1>
      "Inspect {subject.name}" if subject.mooring?.is_on_deck == true { <OnDeckBadge/> }
    </h1>
    <p>"Measure each part where it's thinnest. Leave blank any that you didn't measure."</p>
  </hgroup>
  if subject.mooring is some(mooring) {
    if not mooring.is_on_deck
        and time.days_between(mooring.today, mooring.details.next_lift) <= days_to_be_this_lift {
      <div class="alert warning near-lift">
        <p>
          "The next lift is still set for {dates.spelled(mooring.details.next_lift)}. If this is that lift, raise the mooring, so that its parts are judged by the one after."
        </p>
        <RaiseButton mooring={mooring}/>
      </div>
    }
  } else {
    <p class="alert warning" role="status">
      "{subject.name} has been removed. You can still save these figures with their parts."
    </p>
  }
}

// It shows what the verdict would be as the figure is typed, while the part is still within reach.
// A worn part is often replaced before the sheet is sent, and its row stays if it has a figure,
// under the `last_position` that it was typed in. `on.type` sends the position that the row shows.
view SheetRow(
  edit figure: Draft<Thickness?>,
  part: PartSurvey,
  last_position: Text?,
  mooring: MooringSurvey?,
  day: Date?,
  today: Date,
  on.type: Text,
) {
  live spec = part.details.spec
  live fitted_in: Text? = mooring?.positions.first_where(it => it.part?.id == part.id)?.name

  position = @fitted_in else last_position else return

  <li>
    <div>
      <strong>{position}</strong>
      <small>"{part.details.tag} · {@spec.text()} · discard below {@spec.discard} mm"</small>
      <small>
        if wear.last_inspection(part.inspections) is some(last) {
          "Last {last.thickness} mm, on {dates.spelled(last.day)}"
        } else {
          "Never measured"
        }
      </small>
    </div>
    <output>
      if @fitted_in is none {
        <span class="badge warning">"Taken off"</span>
      } else if mooring is some(it) and @figure.value() is some(thickness) {
        <Preview
          part={part}
          next_lift={it.details.next_lift}
          today={today}
          day={day}
          thickness={thickness}
        />
      }
    </output>
    // If the figure is refused, Stet puts the reason after the label.
    <label class="input">
      <input
        aria-label="Thickness of {part.details.tag}"
        inputmode="decimal"
        autocomplete="off"
        value={edit @figure}
        on.input={on.type(position)}
      />
      <span>"mm"</span>
    </label>
  </li>
}

// `day` is none while its field doesn't hold one.
view Preview(part: PartSurvey, next_lift: Date, today: Date, day: Date?, thickness: Thickness) {
  if slips.is_too_thick(thickness, part.details.spec) {
    <span class="badge warning">"Check the figure"</span>
  } else if day is some(it) and slips.in_day(it, today) is none {
    <Outlook
      part={part.with_reading(Measurement { day: it, thickness })}
      next_lift={next_lift}
      today={today}
    />
  } else {
    <span class="badge warning">"Check the day"</span>
  }
}

view Outlook(part: PartSurvey, next_lift: Date, today: Date) {
  live verdict = part.verdict(next_lift, today)

  <VerdictBadge verdict={@verdict}/>
  if @verdict is :worn_out { return }
  if part.good_until is some(day) { <small>"Good until {dates.spelled(day)}"</small> }
  if doubt(part.inspections) is some(reason) { <small class="doubt">{reason}</small> }
}
