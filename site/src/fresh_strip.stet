import icons { Icon }
import widgets/dialog
import ./bench
import ./outcome { treatments }
import ./record { Treatment }

const dipped = "I've dipped it"

var is_asking = false

// A blank slip asks her to inspect the surface, so she has to know that it needs another strip.
pub view FreshStripButton(label: Str, ...button) {
  <button on.click={@is_asking = true} ...><Icon name={icons.rotate_ccw}/>{label}</button>
}

// Unlike dialog.confirm, this can offer a choice.
pub view FreshStripDialog() {
  if @is_asking { <Question/> }
}

view Question() {
  var chosen = Treatment.nothing
  live offered = treatments(bench.slip)

  // Another tab may change the finding while this is open.
  live picked = if @offered.has(@chosen) { @chosen } else { Treatment.nothing }

  <dialog.AlertDialog
    class="confirm"
    aria-label="Dip a fresh strip"
    aria-describedby="how-to-dip"
    on.close={@is_asking = false}
  >
    <h2>"Dip a fresh strip"</h2>
    <p id="how-to-dip">
      "A new slip needs a new strip. Stir the bowl, dip a piece of baking paper, and lay it on a cool bench. This slip's answers will be cleared."
    </p>
    <fieldset>
      <legend>"What did you do to the bowl?"</legend>
      for treatment in @offered key treatment.label() {
        <label>
          <input
            type="radio"
            name="treatment"
            checked={@picked == treatment}
            on.change={@chosen = treatment}
          />
          if treatment is :remedy(cause) {
            "Remedy for {cause.title}"
          } else {
            "{treatment.label()}"
          }
        </label>
      }
    </fieldset>
    <div class="confirm-buttons">
      <ReplyButton label="Keep this slip" picked={@picked}/>
      <ReplyButton label={dipped} picked={@picked}/>
    </div>
  </dialog.AlertDialog>
}

// No claim can read markup. So a button replies with the label that it shows, and the claims in
// app.stet go by that.
view ReplyButton(label: Str, picked: Treatment) {
  fn press() {
    done = reply(label, picked) else return
    bench.start_fresh_strip(done)
    Window.focus("check-place")
    Window.scroll_to("slip")
  }

  <button class.primary={label == dipped} on.click={press()}>{label}</button>
}

// Closes the dialog, and returns what she did to the bowl, or none if she's keeping this slip.
fn reply(label: Str, picked: Treatment) -> Treatment? {
  @is_asking = false
  if label == dipped { picked } else { none }
}
