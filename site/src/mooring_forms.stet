// The harbormaster's forms for a mooring.
import calls
import editing { Draft }
import locale
import router
import time { Date }
import widgets/dialog
import ../../src/moorings { Details }
import ../../src/survey { MooringSurvey }
import ./layout { DialogButtons, Field }

pub view AddMooringDialog(on.close) {
  var draft = Draft<Details>.blank()

  <dialog.Dialog aria-label="New mooring" on.close={on.close()}>
    <h2>"New mooring"</h2>
    <form
      edits={edit @draft}
      key={1}
      on.submit={
        id = await Server.moorings.add(form)
        router.push("/moorings/{id}")
      }
    >
      <MooringFields details={edit @draft}/>
      <DialogButtons on.cancel={on.close()}>"Add"</DialogButtons>
    </form>
  </dialog.Dialog>
}

pub view EditMooringDialog(mooring: MooringSurvey, on.close) {
  var draft = Draft.of(mooring.details)

  <dialog.Dialog aria-label="Edit mooring" on.close={on.close()}>
    <h2>"Edit mooring {mooring.details.name}"</h2>
    <form
      edits={edit @draft}
      key={mooring.id}
      on.submit={
        await Server.moorings.update(mooring.id, form)
        on.close()
      }
    >
      <MooringFields details={edit @draft}/>
      if @draft.next_lift.value() is some(lift) { <LiftPreview mooring={mooring} lift={lift}/> }
      <footer>
        if not mooring.is_on_deck { <RemoveButton mooring={mooring}/> }
        <button type="button" on.click={on.close()}>"Cancel"</button>
        <button class="primary">"Save"</button>
      </footer>
    </form>
  </dialog.Dialog>
}

// Says what a date would mean before it's saved, since an earlier lift may save a part.
view LiftPreview(mooring: MooringSurvey, lift: Date) {
  live parts = mooring.positions.filter_map(it => it.part)
  live marked = @parts.filter(it => it.verdict(lift, mooring.today).is_marked())

  if @parts.is_empty() { return }
  <p role="status" class="alert" class.danger={not @marked.is_empty()}>
    if @marked.is_empty() {
      "With that date, no part is marked for replacement."
    } else {
      "With that date, {locale.list(@marked.map(it => Text(it.details.tag)))} must be replaced."
    }
  </p>
}

view RemoveButton(mooring: MooringSurvey) {
  live decision = calls.deciding_on(mooring.positions.map(it => it.opening))

  <button
    type="button"
    class="ghost apart"
    on.click={
      detail = "Its parts go to the store, with their readings."
      if await dialog.confirm(
        "Remove mooring {mooring.details.name}?",
        detail,
        accept: "Remove it",
        is_destructive: true,
      ) {
        await Server.moorings.remove(mooring.id, @decision.seen)
        router.replace("/")
      }
    }
  >
    "Remove mooring"
  </button>
}

view MooringFields(edit details: Draft<Details>) {
  <div class="field-pair">
    <Field label="Name" value={edit @details.name} placeholder="A1" required/>
    <Field label="Boat" value={edit @details.boat}/>
  </div>
  <Field
    label="Note"
    value={edit @details.note}
    placeholder="Where it lies, its depth or its sinker"
  />
  <div class="field-pair">
    <Field label="Next lift" type="date" value={edit @details.next_lift} required/>
    <Field
      label="Lift interval (months)"
      inputmode="numeric"
      value={edit @details.interval}
      required
    />
  </div>
}
