// Raising a mooring, and the lift that's then under way.
import icons { Icon }
import widgets/dialog
import ../../share/dates
import ../../share/wording { Reason }
import ../../src/lifts { UnderWay }
import ../../src/outstanding { Outstanding }
import ../../src/survey { MooringSurvey }
import ./layout { DialogButtons, Field }

// It sends no form, so the sheet that it's on keeps its figures.
pub view RaiseButton(mooring: MooringSurvey) {
  if mooring.is_on_deck or mooring.positions.is_empty() { return }
  <button type="button" on.click={_ = await Server.lifts.raise(mooring.id)}>
    <Icon name={icons.arrow_up_from_line}/>"Raise mooring"
  </button>
}

// Give it the lift's id as its key, so that a question about one lift isn't answered for the next.
pub view LiftPanel(mooring_id: Text, lift: UnderWay, is_harbormaster: Bool) {
  var is_overriding = false

  fn call_off() {
    if await dialog.confirm(
      "Call off this lift?",
      "The next lift goes back to its old date, unless the harbormaster has changed it. Readings and moves stay.",
      accept: "Call it off",
      is_destructive: true,
    ) {
      await Server.lifts.call_off(mooring_id, lift.id)
    }
  }

  <div class="card stack under-way">
    <hgroup>
      <h2>"Lift under way"</h2>
      <p>"Raised by {lift.raised_by} on {dates.spelled(lift.raised_on)}"</p>
    </hgroup>
    <OutstandingList things={lift.outstanding}/>
    <div class="row">
      if is_harbormaster and not lift.outstanding.is_empty() {
        <button on.click={@is_overriding = true}>"Sign off anyway"</button>
      } else {
        <button
          class.primary={lift.outstanding.is_empty()}
          on.click={await Server.lifts.sign_off(mooring_id, lift.id, [], "")}
        >
          "Sign off"
        </button>
      }
      if lift.may_call_off { <button on.click={await call_off()}>"Call off"</button> }
    </div>
  </div>
  if @is_overriding {
    <OverrideDialog mooring_id={mooring_id} lift={lift} on.close={@is_overriding = false}/>
  }
}

view OutstandingList(things: List<Outstanding>) {
  if things.is_empty() {
    <p class="success">"Nothing is outstanding."</p>
    return
  }

  <div>
    <strong>"Outstanding"</strong>
    <ul class="outstanding">
      for i, thing in things key i { <li>{thing.text}</li> }
    </ul>
  </div>
}

// Its list holds still while the reason is typed, so that nothing can join it unnoticed. It only
// catches up with a refusal, which names what's new.
view OverrideDialog(mooring_id: Text, lift: UnderWay, on.close) {
  var shown = lift.outstanding

  fn sign_off(reason: Reason) {
    (await Server.lifts.sign_off(mooring_id, lift.id, @shown.map(it => it.fault), reason)) catch e {
      // The screen may not have heard of the change yet.
      if e.kind is :invalid and await Server.lifts.under_way(mooring_id) is some(latest) {
        @shown = latest.outstanding
      }

      fail e
    }
  }

  <dialog.Dialog aria-label="Sign off with a reason" on.close={on.close()}>
    <hgroup><h2>"Sign off anyway?"</h2><p>"This clears no mark, and can't be undone."</p></hgroup>
    <OutstandingList things={@shown}/>
    <form key={lift.id} on.submit={await sign_off(form)}>
      <Field label="Reason" name="reason" autocomplete="off" required autofocus/>
      <DialogButtons on.cancel={on.close()}>"Sign off"</DialogButtons>
    </form>
  </dialog.Dialog>
}
