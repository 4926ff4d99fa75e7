// Where everything is on the site plan. One unit is two meters, and north is up.
import ../rules/mine { Land, Plot }
import ./shapes { Point }

pub const width = 1000.0
pub const height = 700.0

const plot_spacing = 38.0
const row_spacing = 35.0

table corners(land: Land) -> List<(Int, Int)> {
  :undisturbed(:ridge)    => [(6, 14), (130, 2), (252, 20), (250, 130), (240, 222), (100, 240), (2, 215)]
  :undisturbed(:woodland) => [(762, 22), (890, 2), (996, 16), (998, 200), (950, 256), (830, 232), (752, 205)]
  :undisturbed(:creek)    => [(262, 530), (360, 505), (450, 562), (580, 612), (570, 694), (380, 698), (246, 684)]
  :restored(:north_dump)  => [(275, 48), (390, 24), (510, 44), (518, 140), (500, 210), (380, 204), (270, 212)]
  :restored(:ore_pad)     => [(545, 44), (650, 28), (738, 54), (734, 180), (660, 218), (545, 200)]
  :restored(:west_pit)    => [(30, 278), (150, 256), (272, 262), (288, 370), (262, 456), (120, 462), (26, 440)]
  :restored(:mill_site)   => [(580, 246), (690, 232), (784, 252), (776, 362), (700, 386), (584, 376)]
  :restored(:east_pit)    => [(806, 288), (900, 274), (986, 296), (990, 440), (925, 482), (806, 462), (796, 380)]
  :restored(:south_dump)  => [(440, 440), (560, 412), (690, 408), (708, 490), (660, 566), (530, 570), (446, 520)]
  :restored(:gravel_pit)  => [(24, 500), (130, 482), (226, 502), (226, 620), (130, 656), (28, 630)]
  :restored(:tailings)    => [(716, 520), (830, 498), (944, 516), (958, 600), (940, 688), (800, 694), (684, 680), (686, 600)]
}

// Plots stand in rows round a middle point. The list has how many are in each row.
table layout(land: Land) -> (Point, List<Int>) {
  :undisturbed(:ridge)    => (Point(126.0, 136.0), [3, 4, 5])
  :undisturbed(:woodland) => (Point(880.0, 136.0), [3, 4, 5])
  :undisturbed(:creek)    => (Point(385.0, 628.0), [4, 6])
  :restored(:north_dump)  => (Point(393.0, 134.0), [5, 4, 5])
  :restored(:ore_pad)     => (Point(640.0, 138.0), [3, 2, 3])
  :restored(:west_pit)    => (Point(155.0, 374.0), [5, 4, 5])
  :restored(:mill_site)   => (Point(681.0, 326.0), [4, 3])
  :restored(:east_pit)    => (Point(894.0, 390.0), [4, 3, 4])
  :restored(:south_dump)  => (Point(576.0, 506.0), [5, 4])
  :restored(:gravel_pit)  => (Point(126.0, 582.0), [4, 3])
  :restored(:tailings)    => (Point(822.0, 612.0), [5, 4, 5])
}

pub fn outline(land: Land) -> List<Point> { shapes.rounded(shapes.from_pairs(corners(land))) }

pub fn label_position(land: Land) -> Point {
  (middle, rows) = layout(land)
  Point(middle.x, middle.y + offset(0, rows.size) * row_spacing - 38.0)
}

// How many steps the item at `index` is from the middle of a line of `count`.
fn offset(index: Int, count: Int) -> F64 { F64(index) - F64(count - 1) / 2.0 }

fn peg_out() -> Map<Plot, Point> {
  var pegs = Map<Plot, Point>()
  for land in mine.all_land() {
    (middle, rows) = layout(land)
    for row, count in rows {
      for column in 0..count {
        plot = Plot { land, number: rows[..row].sum() + column + 1 }
        pegs[plot] = Point(
          middle.x + offset(column, count) * plot_spacing,
          middle.y + offset(row, rows.size) * row_spacing,
        )
      }
    }
  }

  pegs
}

pub const positions = peg_out()

test "every plot is on the plan, inside its own land and no other" {
  expect positions.keys() == mine.all_plots()
  for land in mine.all_land() {
    edge = outline(land)
    for plot, position in positions {
      expect shapes.encloses(edge, position) == (plot.land == land)
    }
  }
}

test "each area's reference is the nearest stand" (area: mine.Area) {
  middle = layout(:restored(area)).0
  expect mine.Stand.all.min_by(stand => layout(:undisturbed(stand)).0.distance(middle))
    == area.reference
}
