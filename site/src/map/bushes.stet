// Bushes are scattered over the plan, so that it greens as the plots do. They only illustrate, and
// each one takes its size from the plot that's nearest to it.
import random
import ../rules/flora { Origin }
import ../rules/mine { Land, Plot }
import ./plan
import ./shapes { Point }

pub data Bush { position: Point, size: F64, origin: Origin }

pub const by_plot = scatter()

const spacing = 18

fn scatter() -> Map<Plot, List<Bush>> {
  var rng = random.new(7), bushes = Map<Plot, List<Bush>>()
  for land in mine.all_land() {
    plots = land.plots().into_list()
    for position in spots_in(land, edit rng) {
      nearest = plots.min_by(plot => plan.positions[plot].distance(position)) else continue
      origin = if rng.below(3) == 0 { Origin.weed } else { Origin.native }
      bushes.get_or_insert(nearest, [])
        .push(Bush { position, size: F64(rng.between(12, 21)), origin })
    }
  }

  bushes
}

// Takes one spot at random from each square of a grid, which spreads them evenly but not in rows.
fn spots_in(land: Land, edit rng: random.Rng) -> List<Point> {
  edge = plan.outline(land)
  var spots = List<Point>()
  for x in grid_lines(edge.map(point => point.x)) {
    for y in grid_lines(edge.map(point => point.y)) {
      spot = Point(F64(x + rng.below(spacing)), F64(y + rng.below(spacing)))
      if shapes.encloses(edge, spot) { spots.push(spot) }
    }
  }

  spots
}

fn grid_lines(extent: [F64]) -> List<Int> {
  first = (extent.min() else return []).to_int_clamped()
  last = (extent.max() else return []).to_int_clamped()
  List.filled_by((last - first) / spacing + 1, i => first + i * spacing)
}
