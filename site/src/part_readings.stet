// A part's readings, with a way to add one and to strike one out.
import icons { Icon }
import time { Date }
import extra/data_table
import widgets/dialog
import ../../share/dates
import ../../src/part_record { PartRecord, ReadingRow }
import ../../src/readings
import ./harbor_day
import ./layout { DialogButtons, Field }

const columns = [
  data_table.column("day", "Day"),
  data_table.column("thickness", "Thickness", cell_class: "card-top"),
  data_table.column("place", "Where it was when entered"),
  data_table.column("author", "Entered by"),
  data_table.column("strike", "Correction", has_data: false),
]

pub view PartReadings(record: PartRecord) {
  live table = data_table.table(record.readings, it => it.id, columns, default_sort: "-day")
  var is_adding = false

  <section>
    <header>
      <h2>"Readings"</h2>
      <button on.click={@is_adding = true}><Icon name={icons.ruler}/>"Add a reading"</button>
    </header>
    <data_table.Table table={@table} label="Readings" empty="It hasn't been measured yet.">
      view cell(reading, field) {
        match field {
          "day" => "{dates.spelled(reading.day)}"
          "thickness" => if reading.struck_by is none {
            <strong>"{reading.thickness} mm"</strong>
          } else {
            <del>"{reading.thickness} mm"</del>
          }
          "strike" => <Correction part_id={record.part.id} reading={reading}/>
          else => "{@table.cell_text(reading, field)}"
        }
      }
    </data_table.Table>
    if @table.page_count > 1 { <data_table.Footer table={@table}/> }
  </section>
  if @is_adding {
    <ReadingDialog
      part_id={record.part.id}
      today={harbor_day.today(record.today)}
      on.close={@is_adding = false}
    />
  }
}

view Correction(part_id: Text, reading: ReadingRow) {
  live name = "{reading.thickness} mm on {dates.spelled(reading.day)}"

  if reading.struck_by is some(striker) {
    <span class="muted">"Struck out by {striker}"</span>
  } else if reading.may_strike {
    <button
      class="small"
      aria-label="Strike out {@name}"
      on.click={
        detail = "It stays in the record, but no longer counts. This can't be undone."
        if await dialog.confirm(
          "Strike out {@name}?",
          detail,
          accept: "Strike it out",
          is_destructive: true,
        ) {
          await Server.readings.strike(part_id, reading.id)
        }
      }
    >
      "Strike out"
    </button>
  }
}

view ReadingDialog(part_id: Text, today: Date, on.close) {
  var first_day: Date? = none

  <dialog.Dialog aria-label="New reading" on.close={on.close()}>
    <h2>"New reading"</h2>
    // allow(unchecked-edit): It only adds a reading, and suggests today as its day.
    <form
      on.submit={
        _ = await Server.readings.record(form)
        on.close()
      }
    >
      <input type="hidden" name="lines[0].part_id" value={part_id}/>
      <div class="field-pair">
        <Field
          label="Thickness (mm)"
          name="lines[0].thickness"
          inputmode="decimal"
          autocomplete="off"
          on.input={@first_day = harbor_day.of_first_figure(@first_day, today)}
          required
        />
        <Field label="Day" name="day" type="date" value={@first_day else today} required/>
      </div>
      <DialogButtons on.cancel={on.close()}>"Save"</DialogButtons>
    </form>
  </dialog.Dialog>
}
