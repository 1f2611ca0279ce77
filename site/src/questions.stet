// The body of the slip: its stages, and a row for each check.
import ./bench
import ./checks { Check, Stage }
import ./evidence { reason_to_skip }
import ./signs { signs_of }
import ./tick_box { TickBox }
import ./wording { wording }

pub view Questions() {
  for stage in Stage.all {
    <section>
      <header>
        <h2 class="caption">{stage.title}</h2>
        <span class="caption cost-{stage.name}">{stage.cost}</span>
      </header>
      for check in Check.all {
        if check.stage != stage { continue }
        if bench.slip.is_open(check) {
          <OpenCheck check={check}/>
        } else {
          <ClosedCheck check={check}/>
        }
      }
    </section>
  }
}

view OpenCheck(check: Check) {
  words = wording(bench.slip, check)

  <div
    id="check-{check.name}"
    class="check"
    class.asking={bench.asking == check}
    class.from-memory={not bench.slip.can_inspect(check)}
    role="group"
    aria-label={words.question}
    tabindex="-1"
  >
    <span class="numeral">"{check.number()}"</span>
    <hgroup>
      <h3>{words.question}</h3>
      <p class="method">{words.method}</p>
    </hgroup>
    <div class="signs">
      for sign in signs_of(check) { <TickBox answer={:saw(sign)}/> }
    </div>
    <div class="unsure"><TickBox answer={:cant_tell(check)}/></div>
  </div>
}

// A check that's still to come shows only its name, so that reading ahead can't spoil the strip.
view ClosedCheck(check: Check) {
  is_ahead = bench.asking is some(asking) and asking.number() < check.number()

  <div id="check-{check.name}" class="closed">
    <span class="numeral">"{check.number()}"</span>
    <span>{check.title}</span>
    <span class="leader"></span>
    if is_ahead {
      <em>"Not yet"</em>
    } else if reason_to_skip(check, bench.slip.answers_before(check)) is some(skip) {
      <em>{skip.reason}</em>
    } else {
      // The slip was saved under a version of the key that passed over this check.
      <em>"Not asked"</em>
    }
  </div>
}
