// Changing a mooring's list of positions.
import calls { Seen }
import editing { Draft }
import extra/sortable { Sortable }
import widgets/dialog
import ../../src/positions
import ../../src/survey { MooringSurvey, PositionSurvey }
import ./layout { DialogButtons, Field }

pub view RenameDialog(position: PositionSurvey, on.close) {
  var draft = Draft.of(position.name)

  <dialog.Dialog aria-label="Rename a position" on.close={on.close()}>
    <h2>"Rename this position"</h2>
    <form
      edits={edit @draft}
      key={position.id}
      on.submit={
        await Server.positions.rename(position.id, form)
        on.close()
      }
    >
      <Field label="Position" value={edit @draft} required/>
      <DialogButtons on.cancel={on.close()}>"Save"</DialogButtons>
    </form>
  </dialog.Dialog>
}

pub view ReorderDialog(mooring: MooringSurvey, on.close) {
  var as_opened = mooring.positions.map(it => it.id)
  var rows = mooring.positions

  <dialog.Dialog aria-label="Reorder the parts" on.close={on.close()}>
    <hgroup>
      <h2>"Reorder {mooring.details.name}"</h2>
      <p>"Drag the parts into their order, from the buoy down."</p>
    </hgroup>
    <form
      on.submit={
        // allow(unchecked-edit): It was copied when the dialog opened, so no refresh changes it.
        await Server.positions.reorder(mooring.id, Seen.of(@as_opened), @rows.map(it => it.id))
        on.close()
      }
    >
      <Sortable
        items={@rows}
        id={it => it.id}
        name={it => it.name}
        label="Positions"
        on.move={value.apply(edit @rows, it => it.id)}
      >
        view row(position) {
          <span>
            "{position.name} "
            <span class="muted">{position.part?.details.tag else "Missing"}</span>
          </span>
        }
      </Sortable>
      <DialogButtons on.cancel={on.close()}>"Save"</DialogButtons>
    </form>
  </dialog.Dialog>
}
