import icons { Icon }
import widgets/dialog
import ./bench
import ./bowl { Treatment, treatments }

var is_asking = false
var reply: Treatment? = none

pub view FreshStripButton(label: Str, ...button) {
  <button on.click={offer_fresh_strip()} ...><Icon name={icons.rotate_ccw}/>{label}</button>
}

// A blank slip asks her to inspect the surface, so she has to know that it needs another strip.
action offer_fresh_strip() {
  skip if running

  done = await ask_to_dip() else return
  bench.start_fresh_strip(done)
  Window.focus("check-place")
  Window.scroll_to("slip")
}

// What she did to the bowl, or none if she's keeping this slip. Unlike dialog.confirm, it can offer
// a choice.
fn ask_to_dip() -> Treatment? {
  @is_asking = true
  await until not @is_asking
  @reply
}

pub view FreshStripDialog() {
  if @is_asking {
    <Question on.reply={(@reply, @is_asking) = (value, false)}/>
  }
}

view Question(on.reply: Treatment?) {
  var chosen = Treatment.nothing
  live offered = treatments(bench.slip)

  // Another tab may change the finding while this is open.
  live picked = if @offered.has(@chosen) { @chosen } else { Treatment.nothing }

  <dialog.AlertDialog
    class="confirm"
    aria-label="Dip a fresh strip"
    aria-describedby="how-to-dip"
    on.close={on.reply(none)}
  >
    <h2>"Dip a fresh strip"</h2>
    <p id="how-to-dip">
      "A new slip needs a new strip. Stir the bowl, dip a piece of baking paper, and lay it on a cool bench. This slip's answers will be cleared."
    </p>
    <fieldset>
      <legend>"What did you do to the bowl?"</legend>
      for treatment in @offered key treatment.label() {
        <label>
          <input
            type="radio"
            name="treatment"
            checked={@picked == treatment}
            on.change={@chosen = treatment}
          />
          if treatment is :remedy(cause) {
            "Remedy for {cause.title}"
          } else {
            "{treatment.label()}"
          }
        </label>
      }
    </fieldset>
    <div class="confirm-buttons">
      <button on.click={on.reply(none)}>"Keep this slip"</button>
      <button class="primary" on.click={on.reply(@picked)}>"I've dipped it"</button>
    </div>
  </dialog.AlertDialog>
}
