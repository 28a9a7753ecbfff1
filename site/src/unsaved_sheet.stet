// What an inspection sheet holds until it's saved: its figures, their day, and where each part was.
part of inspection_screen

// The draft that the phone keeps. It's stored under the names of this module, of Line and of the
// fields, so changing one would strand unsaved sheets. `begun_on` is the day of the first figure.
data Sheet { lines: List<Line>, begun_on: Date? = none, chosen_day: Text? = none }

// `position` is where the part was when its figure was typed, since it may be taken off.
data Line { key part_id: Text, thickness: Thickness? = none, position: Text? = none }

// The draft drops a day or a position when its figures are erased, or else it would bring them to
// the next lift. The open page remembers them here, so that a figure can be retyped.
type Memory { first_day: Date? = none, positions: Map<Text, Text> = Map() }

// The figures' day, as its field shows it: the one that was chosen, or else the first figure's, or
// else today.
fn Memory.day(self, draft: Draft<Sheet>, today: Date) -> Text {
  draft.chosen_day.value() else (@day_begun(draft) else today).text()
}

fn Memory.day_begun(self, draft: Draft<Sheet>) -> Date? { draft.begun_on.value() else @first_day }

// Where a line's part was when its figure was typed, if one has been.
fn Memory.position(self, line: Draft<Line>) -> Text? {
  line.position.value() else @positions.get(line.part_id.text())
}

// Whether the sheet has a figure, or one that's being retyped.
fn Memory.is_begun(self, draft: Draft<Sheet>) -> Bool {
  draft.lines.any(it => has_figure(it)) or @first_day is not none
}

// Call this whenever the figure in a row is typed or erased.
fn Memory.note_figure(edit self, edit draft: Draft<Sheet>, row: Int, position: Text, today: Date) {
  edit line = draft.lines[row]
  @positions[line.part_id.text()] = position
  line.position.set(if has_figure(line) { position } else { none })

  @first_day = harbor_day.of_first_figure(@day_begun(draft), today)
  draft.begun_on.set(if draft.lines.any(it => has_figure(it)) { @first_day } else { none })
}

fn has_figure(line: Draft<Line>) -> Bool { not line.thickness.text().is_blank() }
