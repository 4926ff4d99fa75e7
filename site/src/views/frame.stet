// Places a chart's values in its drawing.
import ../map/shapes { Point }

// The edges are in the drawing's units. Both axes start at zero.
pub data Frame { left: F64, right: F64, top: F64, bottom: F64, x_max: F64, y_max: F64 }

pub fn Frame.x(self, value: Int) -> F64 { @left + (@right - @left) * F64(value) / @x_max }

pub fn Frame.y(self, value: F64) -> F64 { @bottom - (@bottom - @top) * value / @y_max }

pub fn Frame.point(self, x: Int, y: F64) -> Point { Point(@x(x), @y(y)) }

// Round numbers from zero up to `last`, few enough to label.
pub fn ticks(last: Size) -> List<Int> {
  step = [1, 2, 5, 10].first_where(size => last / size <= 8) else 20
  List.filled_by(last / step + 1, i => i * step)
}

expect ticks(3) == [0, 1, 2, 3] and ticks(22) == [0, 5, 10, 15, 20]
