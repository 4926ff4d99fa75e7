// The parts of the site plan that never change.
import ../map/plan
import ../map/shapes { Point }

const pit_middle = Point(428.0, 316.0)

pub view Terrain() {
  <defs>
    <pattern
      id="unseen"
      width="9"
      height="9"
      patternUnits="userSpaceOnUse"
      patternTransform="rotate(45)"
    >
      <path class="hatching" d="M 4 0 V 9"/>
    </pattern>
  </defs>
  <rect class="ground" width={plan.width} height={plan.height}/>
  for step in 0..13 {
    y = 70 * step - 90
    <path
      class="contour"
      d="M 0 {y + 60} C 180 {y + 130 - 9 * step} 300 {y - 70} 520 {y - 20} S 820 {y + 12 * step} 1000 {y - 10}"
    />
  }
  <path
    class="road"
    d="M 0 472 C 140 468 280 490 350 450 S 480 402 570 398 S 740 380 760 440 S 900 488 1000 500"
  />
  <path class="road" d="M 570 398 C 556 340 580 270 540 220 S 534 90 526 0"/>
  <path class="creek" d="M 0 668 C 70 690 150 655 235 676 S 420 700 560 660 S 630 690 660 700"/>
  <PitLake/>
  <g class="compass">
    <path d="M 982 682 V 648 m -6 9 l 6 -9 l 6 9"/>
    <text x="982" y="640">"N"</text>
    <path d="M 330 484 v 5 h 100 v -5"/>
    <text x="380" y="482">"200 m"</text>
  </g>
}

view PitLake() {
  live rim = shapes.rounded(shapes.from_pairs([
    (305, 250), (410, 218), (530, 236), (558, 320), (520, 392), (400, 398), (318, 420), (298, 330),
  ]))

  for bench in 0..4 {
    <polygon
      class={if bench < 3 { "bench" } else { "lake" }}
      points={shapes.svg_points(@rim.map(point => point.toward(pit_middle, 0.13 * F64(bench))))}
    />
  }
  <text class="lake-name" x={pit_middle.x} y={pit_middle.y}>"Pit lake"</text>
}
