// Moves a part onto a mooring, or ashore.
import calls { Seen }
import locale
import text_search
import widgets/combobox
import widgets/dialog
import widgets/toasts
import ../../share/part_survey { PartSurvey }
import ../../share/sightings { Whereabouts }
import ../../share/slots { Slot }
import ../../share/spelling
import ../../src/choices { Destination }
import ../../src/fitting { Fate }
import ./badges { OnDeckBadge, VerdictBadge }
import ./fate_field { FateField }
import ./layout { DialogButtons }

// `part` is as it was when the dialog opened, so the server can tell if someone else moves it
// first.
pub view MoveDialog(part: PartSurvey, on.close) {
  live destinations = Server.choices.destinations(part.id)
  var typed = ""
  var chosen_id = ""
  live chosen = (@destinations else []).first_where(it => it.id == @chosen_id)

  <dialog.Dialog aria-label="Move a part" on.close={on.close()}>
    <hgroup>
      <h2>"Move {part.details.tag}"</h2>
      <p>"Its readings go with it."</p>
    </hgroup>
    <label>
      "To mooring"
      <combobox.Combobox
        text={@typed}
        options={matching(@destinations else [], @typed)}
        mode={:auto_highlight}
        no_options="No mooring or boat has that name."
        placeholder="Type a mooring or a boat"
        on.input={(@typed, @chosen_id) = (value, "")}
        on.pick={(@typed, @chosen_id) = (value.name, value.id)}
      >
        view row(mooring) {
          <span><strong>{mooring.name}</strong>" {mooring.boat}"</span>
          if mooring.is_on_deck { <OnDeckBadge/> }
        }
      </combobox.Combobox>
    </label>
    if @chosen is some(destination) {
      <PlacementForm
        key={destination.id}
        part={part}
        destination={destination}
        on.close={on.close()}
      />
    } else {
      <footer><button on.click={on.close()}>"Cancel"</button></footer>
    }
  </dialog.Dialog>
}

// Enter chooses the first, so that's the one whose whole name has been typed, if there is one.
fn matching(destinations: [Destination], typed: Str) -> List<Destination> {
  wanted = spelling.look(typed)
  var found = destinations.filter(it => {
    spelling.look(it.name) == wanted or text_search.contains("{it.name} {it.boat}", typed)
  })

  locale.sort_by(edit found, it => it.name)
  found.sort_by(it => spelling.look(it.name) != wanted)
  found
}

type Placement = undecided | into(slot: Slot) | extra

view PlacementForm(part: PartSurvey, destination: Destination, on.close) {
  var placement = Placement.undecided
  live occupant = if @placement is :into(slot) { slot.occupant } else { none }

  // The occupant is either swapped with this part, or sent ashore by the form's `fate`.
  var is_swap = false
  live swap_with = if @is_swap { @occupant?.for_swap() } else { none }

  // With no part in the way the question isn't drawn, so its answer starts over.
  fn choose(chosen: Placement) {
    @placement = chosen
    if @occupant is none { @is_swap = false }
  }

  <form
    on.submit={
      // allow(unchecked-edit): It was copied when the dialog opened, so no refresh changes it.
      seen = Seen.of(part.whereabouts)
      // allow(unchecked-edit): The slot was copied when it was chosen.
      match (@placement, @swap_with) {
        (:undecided, _) => fail calls.invalid("Choose where it goes.")
        (:into(_), some(other)) => await Server.fitting.swap(seen, Seen.of(other))
        (:into(slot), none) => await Server.fitting.fit(seen, Seen.of(slot.opening()), form)
        (:extra, _) => await Server.fitting.fit_as_extra(seen, destination.id)
      }

      toasts.show("{part.details.tag} is now on {destination.name}.", kind: :success)
      on.close()
    }
  >
    <p class="row">
      "Its verdict on {destination.name}:" <VerdictBadge verdict={destination.verdict}/>
    </p>
    <div class="choices" role="radiogroup" aria-label="Position">
      for slot in destination.slots {
        <label>
          <input
            type="radio"
            name="slot"
            aria-label={slot.name}
            checked={@placement == :into(slot)}
            on.change={choose(:into(slot))}
          />
          <span>
            <strong>{slot.name}</strong>
            <small>
              if slot.occupant is some(it) { "In place of {it.tag}" } else { "Fills the gap" }
            </small>
          </span>
        </label>
      }
      if destination.may_fit_extra {
        <label>
          <input
            type="radio"
            name="slot"
            aria-label="As an extra part"
            checked={@placement is :extra}
            on.change={choose(:extra)}
          />
          <span>
            <strong>"As an extra part"</strong>
            <small>"Goes at the bottom, and replaces nothing"</small>
          </span>
        </label>
      }
    </div>
    if not destination.may_fit_extra {
      <p class="alert warning">"The harbormaster has to list this mooring's parts first."</p>
    }
    <FateField tag={@occupant?.tag} on.choose={@is_swap = false}>
      if @occupant?.for_swap() is not none {
        <label>
          <input type="radio" name="fate" value="" on.change={@is_swap = true}/>"Swap them"
        </label>
      }
    </FateField>
    if @swap_with is some(other) { <SwapOutcome part={part.whereabouts} other={other}/> }
    <DialogButtons on.cancel={on.close()}>"Move it"</DialogButtons>
  </form>
}

view SwapOutcome(part: Whereabouts, other: Whereabouts) {
  live preview = Server.choices.swap_preview(part, other)

  <div class="stack swap" role="status">
    match @preview {
      none => {}
      some(:refused(reason)) => <p class="alert warning">"They can't be swapped. {reason}"</p>
      some(:allowed(moved, displaced)) => {
        <p>"{displaced.tag} will go to {displaced.place}."</p>
        for i, it in [moved, displaced] key i {
          <p class="row">"{it.tag} in {it.place}:" <VerdictBadge verdict={it.verdict}/></p>
        }
      }
    }
  </div>
}

// Asks first, and then sends the part to the store or the scrap heap.
pub fn put_ashore(part: PartSurvey, fate: Fate) {
  tag = part.details.tag
  is_confirmed = match fate {
    :keep => await dialog.confirm(
      "Put {tag} in the store?",
      "Its readings stay with it.",
      accept: "Put it in the store",
    )
    :scrap => await dialog.confirm(
      "Scrap {tag}?",
      "Only the harbormaster can bring it back.",
      accept: "Scrap it",
      is_destructive: true,
    )
  }

  // allow(unchecked-edit): It was copied before they were asked.
  if is_confirmed {
    await Server.fitting.put_ashore(Seen.of(part.whereabouts), fate)
  }
}
