// The parts that the charts share. Shapes are in a stretched SVG, and words and dots are HTML on
// top of it, so that they keep their proportions at any width.
import ../drawing { Axis, Tick, drawing_size, skyline }
import ../rules/month { Reading }

pub view Plot(across: List<Tick>, up: List<Tick>, children: view(), ...div) {
  <div class="plot">
    <div class="up" aria-hidden="true">
      for i, tick in up key i { <span style.bottom="{tick.at}%">{tick.label}</span> }
    </div>
    <div class="field" ...>
      for i, tick in up key i { <div class="grid-line" style.bottom="{tick.at}%"></div> }
      children()
    </div>
    <div class="across" aria-hidden="true">
      for i, tick in across key i { <span style.left="{tick.at}%">{tick.label}</span> }
    </div>
  </div>
}

// Daily traffic, then the backup, then spikes. A band is a path of two skylines, and the even-odd
// rule fills the space between them.
pub view Stack(columns: List<Reading>, axis: Axis) {
  live daily = skyline(columns.map(it => it.daily), axis)
  live with_backup = skyline(columns.map(it => it.daily + it.backup), axis)
  live with_spikes = skyline(columns.map(it => it.height), axis)

  <svg viewBox="0 0 {columns.size} {drawing_size}" preserveAspectRatio="none" aria-hidden="true">
    <path class="daily" d={@daily}/>
    <path class="backup" fill-rule="evenodd" d="{@with_backup} {@daily}"/>
    <path class="spikes" fill-rule="evenodd" d="{@with_spikes} {@with_backup}"/>
  </svg>
}

// A line across the plot. Its class says what it stands for.
pub view Level(percent: F64, ...div) {
  if percent <= 100.0 { <div class="level" style.bottom="{percent}%" ...></div> }
}

pub view Marker(across: F64, up: F64, label: Str, is_below: Bool = false) {
  <div
    class="marker"
    class.flipped={across > 55.0}
    class.below={is_below or up > 90.0}
    style.left="{across}%"
    style.bottom="{up}%"
  >
    <span>{label}</span>
  </div>
}
