// The geometry of the charts. A drawing is 1,000 units tall, and is stretched to fit its box.
import ./rules/month { Reading }

pub const drawing_size = 1000

// A label on an axis. `at` is a percentage of the axis's length.
pub data Tick { at: F64, label: Text }

// An axis from zero to a round number. One labeled unit, such as an Mbps or a euro, is `unit` of
// the values that are drawn.
pub type Axis { pub readonly top: Int, step: Int, unit: Int }

pub fn Axis.new(largest: Int, unit: Int) -> Axis {
  step = round_step(largest.ceil_div(unit).ceil_div(5)) * unit
  Axis { top: max(largest.ceil_div(step), 1) * step, step, unit }
}

// The first of 1, 2, 5, 10, 20, 50 and so on that's at least `least`.
fn round_step(least: Int) -> Int {
  var power = 1
  while power * 5 < least { power *= 10 }

  if power >= least { power } else if power * 2 >= least { power * 2 } else { power * 5 }
}

pub fn Axis.percent(self, value: Int) -> F64 { percent_of(value, @top) }

// An offer's line can climb far above the chart, so this multiplies in floats, which can't
// overflow.
pub fn Axis.x(self, value: Int) -> Int {
  (F64(value) * F64(drawing_size) / F64(@top)).round().to_int_clamped(0, 1_000_000_000)
}

// In a drawing, y counts down from the top.
pub fn Axis.y(self, value: Int) -> Int { drawing_size - @x(value) }

pub fn Axis.ticks(self, prefix: Str = "") -> List<Tick> {
  List.filled_by(@top / @step + 1, at => Tick {
    at: @percent(at * @step),
    label: "{prefix}{(at * @step / @unit).with_commas()}",
  })
}

pub fn percent_of(part: Int, whole: Int) -> F64 { F64(part) * 100.0 / F64(whole) }

// A month has more readings than a screen has pixels. So a column stands for several, and shows the
// tallest of them, since an average would hide the bursts that this page is about.
pub fn tallest_in_columns(readings: [Reading], per_column: Int) -> List<Reading> {
  List.filled_by(readings.size.ceil_div(per_column), column => {
    covered = readings[column * per_column..min((column + 1) * per_column, readings.size)]
    covered.min_by(reading => -reading.height) else panic("a column is empty")
  })
}

// An SVG path round columns that are each one unit wide.
pub fn skyline(heights: [Int], axis: Axis) -> Text {
  var path = "M0 {drawing_size}", level = drawing_size
  for x, height in heights {
    y = axis.y(height)
    if y != level { path.add("H{x}V{y}") }
    level = y
  }

  "{path}H{heights.size}V{drawing_size}"
}

// The middle of one among `count` equal columns, as a percentage of their width.
pub fn middle_of(position: Int, count: Int) -> F64 { percent_of(2 * position + 1, 2 * count) }

// The column that's `fraction` of the way across, or the nearest one if that's outside them.
pub fn column_at(fraction: F64, count: Int) -> Int {
  (fraction * F64(count)).floor().to_int_clamped(0, count - 1)
}
