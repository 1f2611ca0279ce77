// The tempering curve, for when a quick remedy hasn't worked.
import ./chocolate { Chocolate, Degrees }

pub view Curve(chocolate: Chocolate, is_fallback: Bool) {
  <figure class="curve">
    <figcaption class="caption">
      if is_fallback {
        "If that fails, temper it again from the start"
      } else {
        "Temper it again from the start"
      }
    </figcaption>
    <svg viewBox="0 0 600 90" preserveAspectRatio="none" aria-hidden="true">
      <path class="area" d="{line(chocolate)}V90H0z"/>
      <path class="line" d={line(chocolate)}/>
    </svg>
    <ol>
      <Plateau verb="Melt it all" degrees={chocolate.melting}/>
      <Plateau verb="Seed and cool" degrees={chocolate.cooling}/>
      <Plateau verb="Warm to use" degrees={chocolate.working}/>
    </ol>
  </figure>
}

view Plateau(verb: Str, degrees: Degrees) {
  <li>
    <span>{verb}</span>
    <b>{degrees.celsius()}</b>
    <small>{degrees.fahrenheit()}</small>
  </li>
}

// The line is level above each of the three labels.
fn line(chocolate: Chocolate) -> Text {
  (melt, cool, work) = (y_of(chocolate.melting), y_of(chocolate.cooling), y_of(chocolate.working))
  "M0 {melt}H150C200 {melt} 200 {cool} 250 {cool}H350C400 {cool} 400 {work} 450 {work}H600"
}

// The drawing runs from 51 °C at the top to 21 °C at the bottom.
fn y_of(degrees: Degrees) -> Int { (51 - degrees.high) * 3 }
