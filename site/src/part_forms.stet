// The harbormaster's forms for a part.
import calls { Seen }
import editing { Draft }
import widgets/dialog
import widgets/toasts
import ../../share/gear { Kind, Spec }
import ../../share/part_survey { PartDetails, PartSurvey }
import ../../src/parts
import ../../src/positions { Listing }
import ../../src/survey { MooringSurvey }
import ./layout { DialogButtons, Field }

// It stays open, since a mooring's parts are listed one after another.
pub view ListPartDialog(mooring: MooringSurvey, on.close) {
  var draft = Draft<Listing>.blank().preset((edit new) => new.part.spec.kind.set(:chain))

  <dialog.Dialog aria-label="List parts" on.close={on.close()}>
    <h2>"List the parts of {mooring.details.name}"</h2>
    <p class="muted">
      if mooring.positions.last() is some(lowest) {
        "This one goes below “{lowest.name}”."
      } else {
        "Start at the buoy, and work down."
      }
    </p>
    <form
      edits={edit @draft}
      key={mooring.id}
      on.submit={
        _ = await Server.positions.list_part(mooring.id, form)
        toasts.show("{@draft.part.tag.text()} is listed.", kind: :success)
        form.reset()
        Window.focus("position-name")
      }
    >
      <Field
        label="Position"
        id="position-name"
        value={edit @draft.name}
        placeholder="Top chain"
        required
      />
      <PartFields details={edit @draft.part}/>
      <footer>
        <button type="button" on.click={on.close()}>"Done"</button>
        <button class="primary">"Add part"</button>
      </footer>
    </form>
  </dialog.Dialog>
}

// It stays open and keeps all but the tag, since spares come by the box.
pub view AddSpareDialog(on.close) {
  var last_spec: Spec? = none
  var draft = Draft<PartDetails>.blank().preset((edit new) => {
    if @last_spec is some(spec) { new.spec.set(spec) } else { new.spec.kind.set(:chain) }
  })

  <dialog.Dialog aria-label="New spares" on.close={on.close()}>
    <h2>"New spares"</h2>
    <form
      edits={edit @draft}
      key={1}
      on.submit={
        _ = await Server.parts.add_spare(form)
        toasts.show("{@draft.tag.text()} is in the store.", kind: :success)
        @last_spec = @draft.spec.value()
        form.reset()
      }
    >
      <PartFields details={edit @draft}/>
      <footer>
        <button type="button" on.click={on.close()}>"Done"</button>
        <button class="primary">"Add to the store"</button>
      </footer>
    </form>
  </dialog.Dialog>
}

pub view EditPartDialog(part: PartSurvey, on.close) {
  var draft = Draft.of(part.details)
  var as_opened = part.whereabouts

  <dialog.Dialog aria-label="Edit part" on.close={on.close()}>
    <h2>"Edit {part.details.tag}"</h2>
    <form
      edits={edit @draft}
      key={part.id}
      on.submit={
        // allow(unchecked-edit): It was copied when the dialog opened, so no refresh changes it.
        await Server.parts.update(Seen.of(@as_opened), form)
        on.close()
      }
    >
      <PartFields details={edit @draft}/>
      <DialogButtons on.cancel={on.close()}>"Save"</DialogButtons>
    </form>
  </dialog.Dialog>
}

view PartFields(edit details: Draft<PartDetails>) {
  <div class="field-pair">
    <Field label="Tag" value={edit @details.tag} placeholder="C-101" autocomplete="off" required/>
    <div>
      <label>
        "Kind"
        <select value={edit @details.spec.kind}>
          for kind in Kind.all { <option value={kind.name}>{kind.label}</option> }
        </select>
      </label>
    </div>
    <Field
      label="Thickness when new (mm)"
      value={edit @details.spec.size}
      inputmode="decimal"
      required
    />
    <Field
      label="Discard below (mm)"
      value={edit @details.spec.discard}
      inputmode="decimal"
      required
    />
  </div>
}
