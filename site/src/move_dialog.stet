// Moves a part onto a mooring, or ashore.
import calls { Seen }
import locale
import text_search
import widgets/combobox
import widgets/dialog
import widgets/toasts
import ../../src/choices { Destination, Slot }
import ../../src/fitting { Fate }
import ../../src/survey { PartSurvey }
import ./badges { OnDeckBadge, VerdictBadge }
import ./layout { DialogButtons }
import ./replace_dialog { FateField }

// `part` is as it was when the dialog opened, so the server can tell if someone else moves it
// first.
pub view MoveDialog(part: PartSurvey, on.close) {
  live destinations = Server.choices.destinations(part.id)
  var typed = ""
  var chosen_id = ""
  live chosen = (@destinations else []).first_where(it => it.id == @chosen_id)

  <dialog.Dialog aria-label="Move a part" on.close={on.close()}>
    <hgroup>
      <h2>"Move {part.details.tag}"</h2>
      <p>"Its readings go with it."</p>
    </hgroup>
    <label>
      "To mooring"
      <combobox.Combobox
        text={@typed}
        options={matching(@destinations else [], @typed)}
        mode={:auto_highlight}
        no_options="No mooring or boat has that name."
        placeholder="Type a mooring or a boat"
        on.input={(@typed, @chosen_id) = (value, "")}
        on.pick={(@typed, @chosen_id) = (value.name, value.id)}
      >
        view row(mooring) {
          <span><strong>{mooring.name}</strong>" {mooring.boat}"</span>
          if mooring.is_on_deck { <OnDeckBadge/> }
        }
      </combobox.Combobox>
    </label>
    if @chosen is some(destination) {
      <PlacementForm
        key={destination.id}
        part={part}
        destination={destination}
        on.close={on.close()}
      />
    } else {
      <footer><button on.click={on.close()}>"Cancel"</button></footer>
    }
  </dialog.Dialog>
}

fn matching(destinations: [Destination], typed: Str) -> List<Destination> {
  var found = destinations.filter(it => text_search.contains("{it.name} {it.boat}", typed))
  locale.sort_by(edit found, it => it.name)
  found
}

type Placement = undecided | into(slot: Slot) | extra

view PlacementForm(part: PartSurvey, destination: Destination, on.close) {
  var placement = Placement.undecided

  <form
    on.submit={
      // allow(unchecked-edit): It was copied when the dialog opened, so no refresh changes it.
      seen = Seen.of(part.whereabouts)
      match @placement {
        :undecided => fail calls.invalid("Choose where it goes.")
        // allow(unchecked-edit): It was copied when it was chosen.
        :into(slot) => await Server.fitting.fit(seen, Seen.of(slot.opening), form)
        :extra => await Server.fitting.fit_as_extra(seen, destination.id)
      }

      toasts.show("{part.details.tag} is now on {destination.name}.", kind: :success)
      on.close()
    }
  >
    <p class="row">
      "Its verdict on {destination.name}:" <VerdictBadge verdict={destination.verdict}/>
    </p>
    <div class="choices" role="radiogroup" aria-label="Position">
      for slot in destination.slots {
        <label>
          <input
            type="radio"
            name="slot"
            aria-label={slot.name}
            checked={@placement == :into(slot)}
            on.change={@placement = :into(slot)}
          />
          <span>
            <strong>{slot.name}</strong>
            <small>
              if slot.occupant is some(tag) { "In place of {tag}" } else { "Fills the gap" }
            </small>
          </span>
        </label>
      }
      if destination.may_fit_extra {
        <label>
          <input
            type="radio"
            name="slot"
            aria-label="As an extra part"
            checked={@placement is :extra}
            on.change={@placement = :extra}
          />
          <span>
            <strong>"As an extra part"</strong>
            <small>"Goes at the bottom, and replaces nothing"</small>
          </span>
        </label>
      }
    </div>
    if not destination.may_fit_extra {
      <p class="alert warning">"The harbormaster has to list this mooring's parts first."</p>
    }
    if @placement is :into(slot) { <FateField tag={slot.occupant}/> }
    <DialogButtons on.cancel={on.close()}>"Move it"</DialogButtons>
  </form>
}

// Asks first, and then sends the part to the store or the scrap heap.
pub fn put_ashore(part: PartSurvey, fate: Fate) {
  tag = part.details.tag
  is_confirmed = match fate {
    :keep => await dialog.confirm(
      "Put {tag} in the store?",
      "Its readings stay with it.",
      accept: "Put it in the store",
    )
    :scrap => await dialog.confirm(
      "Scrap {tag}?",
      "Only the harbormaster can bring it back.",
      accept: "Scrap it",
      is_destructive: true,
    )
  }

  // allow(unchecked-edit): It was copied before they were asked.
  if is_confirmed {
    await Server.fitting.put_ashore(Seen.of(part.whereabouts), fate)
  }
}
