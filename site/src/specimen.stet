// A drawing of her strip, as the answers so far describe it.
import ./bench
import ./checks { Wear }
import ./surface { Surface }

pub view Specimen(...figure) {
  live signs =
    bench.slip.answers.filter_map(answer => if answer is :saw(sign) { some(sign) } else { none })

  <figure class="wear-{bench.slip.wear().name}" ...>
    <svg viewBox="-26 -9 156 54" aria-hidden="true">
      <path class="paper" d="M-24-5l151-2 1 49-153 1 3-9-3-7 3-10-2-8 2-7z"/>
      if bench.slip.wear() is :intact | :rubbed {
        <Surface signs={@signs}/>
      } else {
        <g class="half left"><Surface signs={@signs}/></g>
        <g class="half right"><Surface signs={@signs}/></g>
      }
    </svg>
    <figcaption>
      <span class="caption">"Your strip"</span>
      <i class="condition">
        if bench.was_slip_lost { "may be broken" } else { {condition(bench.slip.wear())} }
      </i>
    </figcaption>
  </figure>
}

table condition(wear: Wear) -> Str {
  :intact => "still whole"
  :rubbed => "surface spoiled"
  :broken => "broken"
  :tasted => "broken and tasted"
}
