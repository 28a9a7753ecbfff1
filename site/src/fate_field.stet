// Asks what becomes of the part that's in the way, if there is one. Its form sends that as `fate`.
// `children` can add a radio button to the group, with an empty value, for choosing neither.
pub view FateField(tag: Text?, children: view(), on.choose) {
  displaced = tag else return

  <fieldset name="fate">
    <legend>"What becomes of {displaced}?"</legend>
    <div class="row" style.column-gap="1.5rem">
      <label>
        <input type="radio" name="fate" value="scrap" checked on.change={on.choose()}/>"Scrap it"
      </label>
      <label>
        <input type="radio" name="fate" value="keep" on.change={on.choose()}/>"Keep it in the store"
      </label>
      children()
    </div>
  </fieldset>
}
