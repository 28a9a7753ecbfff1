// The harbormaster's forms for a mooring.
import editing { Draft }
import widgets/dialog
import ../../src/moorings { Details }
import ./layout { Field }

pub view AddMooringDialog(on.close) {
  var draft = Draft<Details>.blank()

  <dialog.Dialog aria-label="New mooring" on.close={on.close()}>
    <h2>"New mooring"</h2>
    <form
      edits={edit @draft}
      key={1}
      on.submit={
        _ = await Server.moorings.add(form)
        on.close()
      }
    >
      <MooringFields details={edit @draft}/>
      <footer>
        <button type="button" on.click={on.close()}>"Cancel"</button>
        <button class="primary">"Add"</button>
      </footer>
    </form>
  </dialog.Dialog>
}

view MooringFields(edit details: Draft<Details>) {
  <div class="field-pair">
    <Field label="Name" value={edit @details.name} placeholder="A1" required/>
    <Field label="Boat" value={edit @details.boat}/>
  </div>
  <Field
    label="Note"
    value={edit @details.note}
    placeholder="Where it lies, its depth or its sinker"
  />
  <Field label="Next lift" type="date" value={edit @details.next_lift} required/>
}
