// The foot of a finished slip.
import icons { Icon }
import ./advice { Advice, tried_after, try_next }
import ./bench
import ./causes { Cause }
import ./curve { Curve }
import ./evidence { may_be_chilled }
import ./finding { Finding, against, conclude, tasted_wrong, worth_another_try }
import ./fresh_strip { FreshStripButton }
import ./remedies
import ./wording { approach }

pub view Report() {
  live found = conclude(bench.slip.answers, bench.doubt)
  live advice = try_next(@found, bench.slip.record)

  <section id="finding" aria-label="Finding" tabindex="-1">
    <h2 class="caption band">"Finding"</h2>
    <div class="summary">
      <Headline found={@found} advice={@advice}/>
      <p class="stamp outlook-{@found.outlook.name}">
        <span class="caption">"Temper again? "</span>
        <strong>{@found.outlook.stamp}</strong>
      </p>
    </div>
    if @found.is_ruin_unconfirmed {
      <p class="taste-first">
        <strong>"Keep the bowl, and taste a fresh strip first."</strong>
        " The remedies below apply only if that confirms the fault."
      </p>
    }
    for cause in @found.causes {
      <Remedy cause={cause} found={@found}/>
    }
    if @found.outlook == :yes {
      <Curve chocolate={bench.chocolate} is_fallback={@advice != :temper_again}/>
    }
    <footer>
      <FreshStripButton label="Test a fresh strip" class="primary"/>
      <button on.click={Window.print()}><Icon name={icons.printer}/>"Print this slip"</button>
    </footer>
  </section>
}

view Headline(found: Finding, advice: Advice?) {
  <hgroup>
    if not found.is_exact {
      <h3>"No one cause fits every answer"</h3>
      <p>
        "There may be two faults at once, or a wrong tick above. "
        if tasted_wrong(found.answers) { "The taste counts most. " } else { "These come nearest. " }
        if found.outlook != :no { "Test a fresh strip before you give up on the bowl." }
      </p>
    } else if found.causes is [cause] {
      <p class="caption">{remedies.caption(cause, found)}</p>
      <h3>{cause.title}</h3>
      <TriedMark cause={cause}/>
      <p>{remedies.explanation(cause, found)}</p>
    } else {
      <h3>"{found.causes.size} causes remain"</h3>
      if advice is none and found.causes.any(cause => cause.can_retemper) {
        <p class="approach">{approach(found, bench.slip.record)}</p>
      }
      <ChecksToRetry found={found}/>
    }
    <EarlierTaste found={found}/>
    match advice {
      some(:remedy(cause)) => <p class="try-next">"Try next: the remedy for {cause.title}"</p>
      some(:temper_again) => <p class="try-next">"Try next: temper it again from the start."</p>
      none => {}
    }
    if may_be_chilled(found.answers) and found.outlook != :no {
      <p class="caution">
        "A fridge can flatter a strip, so set one on the bench before you use the bowl."
      </p>
    }
  </hgroup>
}

view EarlierTaste(found: Finding) {
  match found.earlier_taste {
    some(:repeated(number)) => <p class="earlier-taste">"Strip {number} tasted the same."</p>
    some(:unsettled(number)) => <p class="earlier-taste">
      "Strip {number} tasted wrong. Don't use this bowl until a strip melts cleanly."
    </p>
    none => {}
  }
}

view TriedMark(cause: Cause) {
  number = tried_after(bench.slip.record, cause) else return

  <p class="tried">"Tried after strip {number}"</p>
}

view ChecksToRetry(found: Finding) {
  titles = worth_another_try(found.answers).map(check => check.title.lower_ascii())

  if titles.is_empty() { return }
  <p class="checks-to-retry">
    "On a fresh strip, you could narrow it down by: {titles.join(", ")}."
  </p>
}

// A cause that stands alone has already been named and explained by the headline.
view Remedy(cause: Cause, found: Finding) {
  is_alone = found.is_exact and found.causes.size == 1

  <article>
    if not is_alone {
      <header>
        <h4>{cause.title}</h4>
        <TriedMark cause={cause}/>
        <p>{remedies.explanation(cause, found)}</p>
        for answer in against(cause, found.answers) key answer.check() {
          <p class="against">"Doesn't fit {answer.citation()}"</p>
        }
      </header>
    }
    <p class="caption">"The bowl, now"</p>
    <ol>
      for step in remedies.steps(cause, bench.chocolate, found) {
        <li>{step}</li>
      }
    </ol>
    <p class="caption">"Afterwards"</p>
    <p class="prospects" class.lost={not cause.can_retemper}>{remedies.prospects(cause, found)}</p>
  </article>
}
