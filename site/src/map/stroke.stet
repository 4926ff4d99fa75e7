// What a press on the site plan picks, from where it went down to where it is now.
import ../rules/mine { Plot }
import ./plan
import ./shapes { Point }

// A click this close to a plot's middle is on that plot.
const reach = 19.0

// A press that stays within `wobble` of where it began is still a click.
pub type Stroke { pub readonly points: List<Point>, wobble: F64 } where points.size > 0

pub fn Stroke.new(start: Point, wobble: F64) -> Stroke { Stroke { points: [start], wobble } }

pub fn Stroke.move_to(edit self, point: Point) { @points.push(point) }

pub fn Stroke.is_lasso(self) -> Bool { @points.any(point => point.distance(@points[0]) > @wobble) }

pub fn Stroke.plots(self) -> List<Plot> {
  if not @is_lasso() { return plots_at(@points[0]) }
  plan.positions.filter((_, position) => shapes.encloses(@points, position)).keys()
}

// A click picks the plot that it's on, or else all the plots of the land that it's on.
fn plots_at(point: Point) -> List<Plot> {
  for plot, position in plan.positions {
    if position.distance(point) < reach { return [plot] }
  }

  land =
    mine.all_land().first_where(one => shapes.encloses(plan.outline(one), point)) else return []
  land.plots().into_list()
}
