// The pieces that every chart is made of.
import ../plot/axes { Tick }

pub view Line(path: Str, ...path) {<path class="line" d={path} .../>}

pub view TimeAxis(ticks: [Tick]) {
  <div class="time-axis" aria-hidden="true">
    for i, tick in ticks key i { <span style.left="{tick.percent}%">{tick.label}</span> }
  </div>
}
