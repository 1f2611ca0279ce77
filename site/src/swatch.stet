// The small picture in a tick box, to hold the strip against.
import icons { Icon }
import ./signs { Sign }
import ./surface { Surface }

pub view Swatch(sign: Sign, ...span) {
  <span aria-hidden="true" ...>
    match sign.check {
      :place | :melt => <Symbol sign={sign}/>
      :time => <Dial sign={sign}/>
      :coat | :rub | :snap => <svg class="piece" viewBox="0 0 120 36">
        <path d={side_view(sign)}/>
      </svg>
      :shine | :marks | :touch => <svg class="piece" viewBox="0 0 120 36">
        <Surface signs={[sign]}/>
      </svg>
    }
  </span>
}

view Symbol(sign: Sign) {
  name = match sign {
    :cool_bench => icons.thermometer
    :warm_spot => icons.sun
    :fridge => icons.refrigerator
    :creamy => icons.smile
    :instant => icons.zap
    :oily => icons.droplet
    :gritty => icons.grip
    :burnt => icons.flame
    else => return
  }

  <Icon name={name} class="symbol"/>
}

// A kitchen timer, with the minutes that passed shaded in.
view Dial(sign: Sign) {
  <svg class="symbol" viewBox="-18 -20 36 38">
    <path class="dial" d="M0-15a15 15 0 0 1 0 30a15 15 0 0 1 0-30v-3.5m-4 0h8"/>
    <path class="minutes" d={minutes_shaded(sign)}/>
  </svg>
}

table minutes_shaded(sign: Sign) -> Str {
  :on_time    => "M0 0v-12A12 12 0 0 1 12 0z"
  :late       => "M0 0v-12A12 12 0 1 1-7 9.7z"
  :very_late  => "M0 0v-12A12 12 0 1 1-3.7-11.4z"
  :in_patches => "M0 0v-12A12 12 0 0 1 10.4-6zM0 0l10.4 6A12 12 0 0 1 0 12zM0 0l-10.4 6A12 12 0 0 1-10.4-6z"
  else        => ""
}

// The textures are diagrams too, since a likeness would invite her to look at a rubbed surface.
table side_view(sign: Sign) -> Str {
  :level      => "M2 28q1-6 8-6h100q7 0 8 6z"
  :thick      => "M2 28q0-16 14-16c10 0 10 5 18 4s8-9 20-9 12 9 20 8 10-6 22-6q22 0 22 19z"
  :lumpy      => "M2 28q1-7 8-7h6q6-12 13 0h9q3-7 7 0h8q8-17 17 0h10q4-8 8 0h5q6-11 12 0h5q7 0 8 7z"
  :smooth     => "M2 18h116v12H2z"
  :greasy     => "M2 18h28c8 0 8-5 14-4s6 10 18 10 12-11 18-11 6 5 14 5h24v12H2z"
  :rough      => "M2 19l4-5 4 5 3-3 3.5 3l4-5 4 5 3-3 3.5 3l4-5 4 5 3-3 3.5 3l4-5 4 5 3-3 3.5 3l4-5 4 5 3-3 3.5 3l4-5 4 5 3-3 3.5 3l4-5 4 5 3-3 3.5 3l4-5 4 5 3-3 3.5 3v11H2z"
  :sharp_snap => "M3 26l52-12 2 8-52 12zM117 26l-52-12-2 8 52 12zM59 0h2v9h-2zM48 4l1.5-1 5 6-1.5 1zM72 4l-1.5-1-5 6 1.5 1z"
  :soft_break => "M3 20l52-4 4 2-4 3 3 3-54 4zM117 20l-56-4 3 3-4 2 3 3 53 4z"
  :bends      => "M8 28Q60-18 112 28l-5 6Q60-7 13 34z"
  :crumbles   => "M3 18h34l4 3-5 2 2 3H3zM117 18H86l-3 4 4 1-2 3h32zM46 18l8-2 2 7-8 2zM60 24l7-1 2 6-7 2zM70 15l8 2-2 7-6-2zM51 29l4 1-1 4-4-1zM74 29l4-1 1 4-4 1zM61 14l3 1-1 3-3-1zM42 30h3v3h-3z"
  else        => ""
}
