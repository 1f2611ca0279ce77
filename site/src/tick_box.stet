import ./bench
import ./evidence { Answer }
import ./swatch { Swatch }

// This is a button and not a radio button, whose arrow keys would tick each box that they passed,
// and so clear answers or call for the strip to be broken.
pub view TickBox(answer: Answer) {
  live is_ticked = bench.slip.answers.has(answer)
  live was_ticked = not @is_ticked and bench.slip.last_ticked(answer.check()) == answer

  <button
    class="plain"
    aria-pressed={@is_ticked}
    on.click={tick_and_move_on(answer, event.click_count)}
  >
    if answer is :saw(sign) { <Swatch sign={sign} class="swatch"/> }
    <span class="box">
      if @is_ticked {
        <svg viewBox="0 0 24 24" aria-hidden="true">
          <path d="M3 13c3 2 4 4 6 8C12 13 16 7 23 2" pathLength="1"/>
        </svg>
      }
    </span>
    <span class="words">
      <b>{answer.label()}</b>
      if answer is :saw(sign) { <small>{sign.detail}</small> }
      if @was_ticked { <i class="reminder">"ticked before"</i> }
    </span>
  </button>
}

fn tick_and_move_on(answer: Answer, click_count: Int) {
  // The page scrolls after a tick, so the second half of a double click may land on another box.
  if click_count > 1 { return }

  bench.tick(answer)
  if bench.asking is some(check) {
    Window.focus("check-{check.name}")
    Window.scroll_into_view("check-{check.name}")
  } else {
    Window.focus("finding")
    Window.scroll_to("finding")
  }
}
