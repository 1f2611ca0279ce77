// A piece of chocolate seen from above, 120 units by 36, with the marks that some signs leave.
import random
import ./signs { Sign }

pub view Surface(signs: [Sign]) {
  <g>
    <rect class="edge" y="2" width="120" height="34" rx="6"/>
    <rect class="top" width="120" height="33" rx="6"/>
    for sign in signs {
      <g class="mark-{sign.name}"><Mark sign={sign}/></g>
    }
  </g>
}

view Mark(sign: Sign) {
  match sign {
    :thick => <path
      class="ridge"
      d="M22 3q12 13 0 27M50 3q14 13 0 27M78 3q14 13 0 27M102 3q12 13 0 27"
    />
    :lumpy => <Dots count={14} radius={2.6} class="lump"/>
    :glossy => <path
      class="shine"
      d="M26 0h24l-16 33h-24zM32 0h11l-16 33h-11zM55 0h4l-16 33h-4zM98 0h13l-16 33h-13zM6 2h108v1.5H6z"
    />
    :part_dull => {
      <path class="shine" d="M22 0h20l-16 33h-20zM27 0h9l-16 33h-9z"/>
      <path class="haze" d="M62 0h52q6 0 6 6v21q0 6-6 6H52q14-8 6-16t4-17"/>
    }
    :dull => <rect class="haze" width="120" height="33" rx="6"/>
    :streaks => {
      <path
        class="streak"
        stroke-width="2.6"
        d="M8 11c20-10 30 8 52 1s32-5 48-3M20 26c20-8 36 5 62-2"
      />
      <path
        class="streak"
        stroke-width="1"
        d="M10 18c22-9 32 7 56 0s30-3 46-1M72 28c14-3 24-7 38-4M52 6c14 1 24-4 36-2"
      />
    }
    :blotches => <Dots count={11} radius={4.4} class="blotch"/>
    :dust => <Dots count={150} radius={0.7} class="dust"/>
    :specks => <Dots count={32} radius={1.2} class="speck"/>
    :soft => {
      for ring in 1..=5 {
        <ellipse class="fingerprint" cx="102" cy="17" rx="{F64(ring) * 2.5}" ry="{ring * 2}"/>
      }
    }
    :sticky => <Dots count={19} radius={2.0} class="bead"/>
    :greasy => <path class="smear" d="M58 17c6-4 10 3 2 5s-18-2-10-9 28-2 24 8-24 8-32 2"/>
    :rough => <Dots count={110} radius={1.0} class="grain"/>
    else => {}
  }
}

// The count is the seed, so each kind of dot has its own pattern, which is the same at every draw.
view Dots(count: Size, radius: F64, ...g) {
  <g ...>
    for i, dot in scatter(count) key i {
      <circle cx={dot.x} cy={dot.y} r={radius * dot.scale}/>
    }
  </g>
}

data Dot { x: F64, y: F64, scale: F64 }

// Each dot has a column to itself, so that a few of them still cover the whole piece.
fn scatter(count: Size) -> List<Dot> {
  var rng = random.new(count)
  List.filled_by(count, column => Dot {
    x: 5.0 + 110.0 * (F64(column) + rng.float()) / F64(count),
    y: 5.0 + 23.0 * rng.float(),
    scale: 0.5 + 0.5 * rng.float(),
  })
}
