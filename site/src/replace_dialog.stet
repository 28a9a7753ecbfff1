// Fills a position, with a new part or a spare from the store.
import calls { Seen }
import widgets/dialog
import widgets/tabs
import widgets/toasts
import ../../share/sightings { Whereabouts }
import ../../share/wear
import ../../src/choices { Spare }
import ../../src/fitting
import ../../src/survey { PositionSurvey }
import ./badges { VerdictBadge }
import ./fate_field { FateField }
import ./layout { DialogButtons, Field }

type Source = new_part | store

// `position` is as it was when the dialog opened. If someone else fills it meanwhile, the server
// refuses, and so their part isn't scrapped in place of the one that's named here.
pub view ReplaceDialog(position: PositionSurvey, on.close) {
  live spares = Server.choices.spares(position.id)
  live title = if position.part is some(part) {
    "Replace {part.details.tag}"
  } else {
    "Fill the gap"
  }

  var source = Source.new_part

  fn finish() {
    toasts.show("The part is fitted.", kind: :success)
    on.close()
  }

  <dialog.Dialog aria-label="Fit a part" on.close={on.close()}>
    <hgroup>
      <h2>{@title}</h2>
      <p>
        "{position.name} · {position.opening.spec.text()} · discard below {position.opening.spec.discard} mm"
      </p>
    </hgroup>
    <tabs.Tabs
      id="source"
      aria-label="Where the part comes from"
      items={Source.all}
      selected={@source}
      on.select={@source = value}
    >
      view label(tab) {
        if tab is :new_part { "A new part" } else { "From the store ({@spares?.size else 0})" }
      }
    </tabs.Tabs>
    <tabs.Panel id="source">
      match @source {
        :new_part => <NewPartForm position={position} on.done={finish()} on.cancel={on.close()}/>
        :store => <SpareForm
          position={position}
          spares={@spares else []}
          on.done={finish()}
          on.cancel={on.close()}
        />
      }
    </tabs.Panel>
  </dialog.Dialog>
}

view NewPartForm(position: PositionSurvey, on.done, on.cancel) {
  <form
    key={position.id}
    on.submit={
      // allow(unchecked-edit): It was copied when the dialog opened, so no refresh changes it.
      await Server.fitting.fit_new(Seen.of(position.opening), form)
      on.done()
    }
  >
    <div class="field-pair">
      <Field label="Tag" name="tag" autocomplete="off" required autofocus/>
      <Field
        label="Thickness today (mm)"
        name="thickness"
        inputmode="decimal"
        autocomplete="off"
        required
      />
    </div>
    <FateField tag={position.part?.details.tag}/>
    <DialogButtons on.cancel={on.cancel()}>"Fit it"</DialogButtons>
  </form>
}

view SpareForm(position: PositionSurvey, spares: List<Spare>, on.done, on.cancel) {
  var chosen: Whereabouts? = none

  <form
    on.submit={
      spare = @chosen else fail calls.invalid("Choose a part from the store.")
      // allow(unchecked-edit): Both were copied when they were chosen.
      await Server.fitting.fit(Seen.of(spare), Seen.of(position.opening), form)
      on.done()
    }
  >
    if spares.is_empty() {
      <p class="empty">"Nothing in the store suits this position."</p>
    }
    <div class="choices" role="radiogroup" aria-label="Spares">
      for spare in spares {
        <label>
          <input
            type="radio"
            name="spare"
            aria-label={spare.part.details.tag}
            checked={@chosen == spare.part.whereabouts}
            on.change={@chosen = spare.part.whereabouts}
          />
          <span>
            <strong>{spare.part.details.tag}</strong>
            <small>
              {spare.part.details.spec.text()}
              if wear.last_inspection(spare.part.inspections) is some(last) {
                " · last {last.thickness} mm"
              }
            </small>
          </span>
          <VerdictBadge verdict={spare.verdict}/>
        </label>
      }
    </div>
    <FateField tag={position.part?.details.tag}/>
    <DialogButtons on.cancel={on.cancel()}>"Fit it"</DialogButtons>
  </form>
}
