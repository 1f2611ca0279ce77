// The possible causes, which are ruled through as she answers.
import ./bench
import ./causes { Cause }
import ./evidence { ruled_out_by }

pub view Margin() {
  <section aria-label="Possible causes">
    <header class="caption">
      <h2 class="caption">"Possible causes"</h2>
      <span role="status" class="tally">"{bench.causes.size} of {Cause.all.size} left"</span>
    </header>
    <ul>
      for cause in Cause.all { <Entry cause={cause}/> }
    </ul>
  </section>
}

view Entry(cause: Cause) {
  live reason = ruled_out_by(bench.slip.answers, cause)

  <li
    id="cause-{cause.name}"
    class={if @reason is none { "standing" } else { "ruled-out" }}
    class.ringed={@reason is none and bench.asking is none}
  >
    <span class="cause">{cause.title}</span>
    if @reason is some(answer) {
      <span class="sr-only">" is ruled out by "</span>
      <small>{answer.citation()}</small>
    }
  </li>
}
