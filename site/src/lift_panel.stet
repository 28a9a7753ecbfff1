// Raising a mooring, and the lift that's then under way.
import icons { Icon }
import widgets/dialog
import ../../share/dates
import ../../src/lifts { UnderWay }
import ../../src/survey { MooringSurvey }

// It sends no form, so the sheet that it's on keeps its figures.
pub view RaiseButton(mooring: MooringSurvey) {
  if mooring.is_on_deck or mooring.positions.is_empty() { return }
  <button type="button" on.click={_ = await Server.lifts.raise(mooring.id)}>
    <Icon name={icons.arrow_up_from_line}/>"Raise mooring"
  </button>
}

// Give it the lift's id as its key, so that a question about one lift isn't answered for the next.
pub view LiftPanel(mooring_id: Text, lift: UnderWay) {
  fn call_off() {
    if await dialog.confirm(
      "Call off this lift?",
      "The next lift goes back to its old date, unless the harbormaster has changed it. Readings and moves stay.",
      accept: "Call it off",
      is_destructive: true,
    ) {
      await Server.lifts.call_off(mooring_id, lift.id)
    }
  }

  <div class="card stack under-way">
    <hgroup>
      <h2>"Lift under way"</h2>
      <p>"Raised by {lift.raised_by} on {dates.spelled(lift.raised_on)}"</p>
    </hgroup>
    <div class="row">
      if lift.may_call_off { <button on.click={await call_off()}>"Call off"</button> }
    </div>
  </div>
}
