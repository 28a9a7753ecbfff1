// Every reading as a spreadsheet, for an insurer or an audit.
import csv
import server/backend { User }
import server/http { Request }
import server/sheets
import server/verbs { Verbs }
import ./account
import ./state { database, State }

const headings: List<Text> = [
  "Tag",
  "Part",
  "Discard below (mm)",
  "Day",
  "Thickness (mm)",
  "Where it was when entered",
  "Entered by",
  "Struck out by",
]

pub fn add_routes(edit router: backend.Router) {
  router.read("GET /readings.csv", (_: User, request: Request) => {
    database.read(request, db => sheets.download("readings.csv", readings_sheet(db)))
  })
}

fn readings_sheet(db: State) -> csv.Writer {
  var sheet = csv.Writer.for_people(',', [
    :codes, :words, :general, :general, :general, :words, :words, :words,
  ])
  sheet.write_row(headings)
  for row in db.readings.all() {
    part = db.parts.get(row.key().0) else panic("no part is ever deleted")
    reading = row.value()
    sheet.write_row([
      Text(part.tag),
      part.spec.text(),
      part.spec.discard.text(),
      reading.day.text(),
      reading.thickness.text(),
      reading.place,
      account.name_of(db, reading.author_id),
      reading.struck_by.map(id => account.name_of(db, id)) else "",
    ])
  }

  sheet
}
