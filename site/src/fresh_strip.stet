import icons { Icon }
import widgets/dialog
import ./bench

pub view FreshStripButton(label: Str, ...button) {
  <button on.click={offer_fresh_strip()} ...><Icon name={icons.rotate_ccw}/>{label}</button>
}

// A blank slip asks her to inspect the surface, so she has to know that it needs another strip.
action offer_fresh_strip() {
  skip if running

  is_dipped = await dialog.confirm(
    "Dip a fresh strip",
    detail: "A new slip needs a new strip. Stir the bowl, dip a piece of baking paper, and lay it on a cool bench. This slip's answers will be cleared.",
    accept: "I've dipped it",
    decline: "Keep this slip",
  )
  if not is_dipped { return }

  bench.start_fresh_strip()
  Window.focus("check-place")
  Window.scroll_to("slip")
}
