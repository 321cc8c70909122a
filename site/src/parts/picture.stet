// A small picture for each card. A school's cards share a manner, so that they can be seen to be a
// group, and the details vary from card to card. Nothing in one depends on its date.
import ../library
import ../rules/card { Card }

pub table Manner | color: Literal {
  gold           | "#c9972b"
  pans           | "#d98c8c"
  flame          | "#c4622d"
  sail           | "#3f7fb5"
  bloom          | "#a8457c"
  mist           | "#7d9c98"
  shards         | "#6b5fc7"
  document       | "#9a8f7d"
}

pub fn manner_of(school: Str) -> Manner {
  position = library.school_names.find_where(name => name == school) else return :document
  Manner.all[position % Int(Manner.document)]
}

pub view Picture(card: Card) {
  // These are scattered between 0 and 40.
  live a = card.id.floor_mod(41) * 17 % 41
  live b = (card.id.floor_mod(41) * 29 + 11) % 41

  <svg viewBox="0 0 120 80" preserveAspectRatio="xMidYMid slice" aria-hidden="true">
    match manner_of(card.school) {
      :gold => <Gold a={@a} b={@b}/>
      :pans => <Pans a={@a} b={@b}/>
      :flame => <Flame a={@a} b={@b}/>
      :sail => <Sail a={@a} b={@b}/>
      :bloom => <Bloom a={@a} b={@b}/>
      :mist => <Mist a={@a} b={@b}/>
      :shards => <Shards a={@a} b={@b}/>
      :document => <Document a={@a} b={@b}/>
    }
  </svg>
}

view Gold(a: Int, b: Int) {
  x = 40 + a

  <rect width="120" height="80" fill="#7a5316"/>
  for left in [x - 108, x - 68, x - 28, x + 32, x + 72] {
    width = if left == x - 28 { 56 } else { 36 }
    <path d="M{left} 80V32q0-18 {width / 2}-28q{width / 2} 10 {width / 2} 28V80z" fill="#dcae45"/>
  }
  <circle cx={x} cy="34" r="15" fill="#f7e09a"/>
  <path d="M{x - 20} 80q2-36 20-38q18 2 20 38z" fill="hsl({220 + b * 4} 52% 34%)"/>
  <circle cx={x} cy="35" r="8" fill="#d9a980"/>
}

view Pans(a: Int, b: Int) {
  horizon = 34 + b / 3

  <rect width="120" height="80" fill="hsl({10 + b} 62% 86%)"/>
  <circle cx={20 + 2 * a} cy={horizon - 16} r="9" fill="#fffdf4"/>
  <rect y={horizon} width="120" height="50" fill="#dba3a0"/>
  <path
    d="M0 {horizon + 9}h120M0 {horizon + 24}h120M45 {horizon}L15 80M75 {horizon}L110 80"
    stroke="#fdf3ec"
    stroke-width="2"
  />
  <path d="M{90 - 2 * a} {horizon + 5}l11-16l11 16zm-14 0l7-10l7 10z" fill="#fff"/>
}

view Flame(a: Int, b: Int) {
  (x, y) = (40 + a, 26 + b / 3)

  <rect width="120" height="80" fill="#1d120d"/>
  for radius in [52, 36, 22, 12] {
    <circle cx={x} cy={y} r={radius} fill="#e8862e" opacity="0.2"/>
  }
  <rect x={x - 4} y={y + 8} width="8" height="50" fill="#efdcb4"/>
  <path d="M{x} {y - 11}q9 14 0 18q-9-4 0-18z" fill="#ffe9a3"/>
  <rect y="70" width="120" height="10" fill="#3b2113"/>
}

view Sail(a: Int, b: Int) {
  x = 38 + a

  <rect width="120" height="80" fill="hsl({190 + b} 48% 74%)"/>
  <path d="M{100 - 2 * a} 22a8 8 0 0 1 14-5a9 9 0 0 1 16 5z" fill="#f4f1e6"/>
  <g transform="rotate({b / 2 - 10} {x} 58)">
    <path d="M{x} 10q20 16 18 40h-18zm-3 8q-14 14-17 32h17z" fill="#fbf5e2"/>
    <path d="M{x - 24} 52h50l-8 11h-35z" fill="#4b2f20"/>
  </g>
  <path d="M0 61q15-5 30 0t30 0t30 0t30 0V80H0z" fill="#23557f"/>
}

view Bloom(a: Int, b: Int) {
  <rect width="120" height="80" fill="#182a20"/>
  for i, (x, y) in [(34 + a / 4, 36 - b / 4), (56 + b / 4, 20), (86 - a / 4, 26 + b / 3)] key i {
    <path d="M60 66Q60 44 {x} {y}" fill="none" stroke="#5d8a4c" stroke-width="2"/>
    for turn in 0..3 {
      <ellipse
        cx={x}
        cy={y}
        rx="13"
        ry="5"
        transform="rotate({60 * turn + a} {x} {y})"
        fill="hsl({300 + 2 * b + 22 * i} 62% 68%)"
      />
    }
    <circle cx={x} cy={y} r="3" fill="#f8dd7a"/>
  }
  <path d="M52 58h16q8 14-2 22h-12q-10-8-2-22z" fill="#b9cad6"/>
}

view Mist(a: Int, b: Int) {
  <rect width="120" height="80" fill="hsl({150 + 2 * b} 16% 86%)"/>
  <circle cx={100 - 2 * a} cy="20" r="8" fill="#fff" opacity="0.7"/>
  for i, peak in [20 + 2 * a, 100 - 2 * b, 30 + b] key i {
    <path
      d="M-20 {52 + 12 * i}Q{peak} {6 + 18 * i} 140 {56 + 10 * i}V80H-20z"
      fill="#54706e"
      opacity="0.24"
    />
  }
}

view Shards(a: Int, b: Int) {
  (x, y) = (36 + a, 20 + b)
  rim = [(0, 0), (30 + b, 0), (120, 0), (120, 20 + a), (120, 80), (80 - a, 80), (0, 80), (0, 30)]

  for i, from in rim key i {
    to = rim[(i + 1) % rim.size]
    hue = [250, 40, 215, 8][(i + a) % 4]
    <path
      d="M{x} {y}L{from.0} {from.1}L{to.0} {to.1}z"
      fill="hsl({hue} 58% {40 + (i * 13 + b) % 36}%)"
      stroke="#1e1a2e"
    />
  }
}

view Document(a: Int, b: Int) {
  <rect width="120" height="80" fill="#b9aa8e"/>
  <g transform="rotate({b / 3 - 7} 60 40)">
    <rect x="28" y="8" width="64" height="80" fill="#f5ecd6"/>
    <path
      d="M37 20h{26 + a / 2}M37 29h46M37 37h46M37 45h{20 + b / 2}"
      stroke="#8b7c62"
      stroke-width="2"
    />
    <circle cx={48 + a * 2 / 3} cy="61" r="8" fill="#a3352a"/>
  </g>
}
