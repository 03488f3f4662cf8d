// The clearing and its fire. They're drawn well past the stage's edges, to fill a box of any shape.
import random

data Spot { x: Int, y: Int, size: F64 }

const stars = scatter(seed: 7, count: 130, top: -140, bottom: 190)
const pines = scatter(seed: 3, count: 44, top: 235, bottom: 250)

fn scatter(seed: Int, count: Size, top: Int, bottom: Int) -> List<Spot> {
  var rng = random.new(seed), spots = List<Spot>()
  for _ in 0..count {
    spots.push(Spot {
      x: rng.between(-520, 520),
      y: rng.between(top, bottom),
      size: 0.5 + rng.float(),
    })
  }

  spots
}

pub view Clearing() {
  <g>
    <radialGradient id="glow">
      <stop offset="0" stop-color="#ff9a3c" stop-opacity="0.7"/>
      <stop offset="0.45" stop-color="#e2552d" stop-opacity="0.26"/>
      <stop offset="1" stop-color="#e2552d" stop-opacity="0"/>
    </radialGradient>
    for i, star in stars key i {
      <circle class="star" cx={star.x} cy={star.y} r={star.size * 0.9}/>
    }
    <path class="moon" d="M-322 28a22 22 0 1 0 24 30a19 19 0 0 1 -24 -30"/>
    for i, pine in pines key i {
      <path
        class="pine"
        transform="translate({pine.x} {pine.y}) scale({pine.size})"
        d="M0 -80l14 28h-7l15 26h-8l16 30h-60l16 -30h-8l15 -26h-7z"
      />
    }
    <path class="ground" d="M-700 250Q0 205 700 250V700H-700z"/>
    <ellipse class="glow" cy="370" rx="520" ry="190" fill="url(#glow)"/>
  </g>
}

pub view Fire() {
  <g transform="translate(0 418)">
    <ellipse rx="90" ry="30" fill="url(#glow)"/>
    <path class="log" d="M-46 12L42 -4M46 12L-42 -4"/>
    <g class="flames">
      <path
        fill="#f2542d"
        d="M0 2C-46 2 -40 -34 -27 -54C-24 -42 -19 -40 -17 -40C-20 -62 -8 -76 3 -90C4 -68 22 -62 22 -42C26 -44 28 -49 29 -54C42 -30 42 2 0 2"
      />
      <path
        fill="#ff9f33"
        d="M0 2C-32 2 -27 -22 -17 -36C-14 -29 -11 -28 -9 -28C-9 -42 -5 -52 2 -62C6 -44 36 2 0 2"
      />
      <path fill="#ffe8a0" d="M0 2C-20 2 -10 -18 0 -32C8 -18 20 2 0 2"/>
    </g>
  </g>
}
