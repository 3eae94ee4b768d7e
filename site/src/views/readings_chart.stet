// Some of the month's readings in any order, with the billed one marked if it's among them. The
// pointer and the arrow keys pick one out.
import ../drawing { Axis, Tick, column_at, middle_of, tallest_in_columns }
import ../rules/month { Reading }
import ../rules/units { reading_at, seconds_per_reading }
import ../state
import ../words
import ./plot { Level, Marker, Plot, Stack }

// The part of a chart that's thrown away.
pub type Wash = above_the_line | leftmost(percent: F64)

live axis = Axis(state.ranked.by_height[0].height, seconds_per_reading)

// `pointed` is a reading's place in the month, and so is what `on.pick` sends.
pub view ReadingsChart(
  readings: List<Reading>,
  per_column: Int,
  ticks: List<Tick>,
  wash: Wash,
  edit pointed: Size?,
  on.pick: Size,
  ...div,
) {
  live columns = tallest_in_columns(readings, per_column)
  live cursor = readings.find_where(it => it.at == @pointed)
  live billed_position = readings.find_where(it => it.at == state.billed.at)
  live line = @axis.percent(state.billed.height)

  fn reading_under(event: PointerEvent) -> Size {
    @columns[column_at(event.x / event.width, @columns.size)].at
  }

  fn step(by: Int) {
    column = (@cursor else @billed_position else 0) / per_column + by
    @pointed = @columns[column.clamp(0, @columns.size - 1)].at
  }

  <Plot
    across={ticks}
    up={@axis.ticks()}
    role="group"
    tabindex="0"
    on.pointermove={@pointed = reading_under(event)}
    on.pointerleave={if not event.touch { @pointed = none }}
    on.blur={@pointed = none}
    on.click={
      @pointed = reading_under(event)
      on.pick(reading_under(event))
    }
    on.keydown.left.prevent={step(-1)}
    on.keydown.right.prevent={step(1)}
    on.keydown.enter={on.pick(@pointed else state.billed.at)}
    ...
  >
    <Stack columns={@columns} axis={@axis}/>
    match wash {
      :above_the_line => <div class="thrown-away" style.width="100%" style.bottom="{@line}%"></div>
      :leftmost(percent) => <div
        class="thrown-away"
        style.width="{percent}%"
        style.bottom="0"
      ></div>
    }
    if state.chosen is some(offer) {
      <Level class="commitment" percent={@axis.percent(reading_at(offer.commitment))}/>
    }
    <Level class="billed" percent={@line}/>
    if @cursor is some(position) {
      <div class="cursor" style.left="{middle_of(position, readings.size)}%"></div>
    }
    if @billed_position is some(position) {
      <Marker
        across={middle_of(position, readings.size)}
        up={@line}
        label="Billed: {words.rate(state.billed.height)}"
      />
    }
  </Plot>
}
