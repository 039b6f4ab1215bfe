// The two pictures on a swing's card.
import ../analysis/decay { FullSwing }
import ../analysis/swings { Mode, Part }
import ../plot/axes { Scale, Tick }
import ../wording
import ./plot_parts { Drawing, StationName, TimeAxis, ValueAxis, hue_of }

const seconds_between_ticks = 5

// The readings against the model, with a block under each full swing to say how well it fits.
pub view FitPicture(mode: Mode, start_seconds: F64) {
  seconds = F64(mode.seen.size) * mode.step_seconds
  reach = 1.1 * ((mode.seen + mode.fitted).map(value => value.abs()).max() else 0.001)
  scale = Scale { low: -reach, high: reach }
  scores = scores_text(mode.verdict.swings)

  <figure>
    <div class="plot">
      <ValueAxis ticks={scale.ticks(4, 0.001)}/>
      <Drawing label="The swing in the readings, and the model that was fitted to it">
        <path class="line seen" d={path_through(mode.seen, scale)}/>
        <path class="line model" d={path_through(mode.fitted, scale)}/>
      </Drawing>
    </div>
    <div class="grades" tabindex="0" role="img" aria-label={scores} data-tip={scores}>
      for i, swing in mode.verdict.swings key i {
        <i
          class="{swing.grade().name}"
          style.width="{100.0 * mode.period_seconds / seconds}%"
          data-tip="Swing {i + 1} {grade_text(swing)}"
        ></i>
      }
    </div>
    <TimeAxis ticks={ticks_from(start_seconds, seconds)}/>
    <figcaption>
      <span><b class="seen"></b>"Readings, mHz"</span>
      <span><b class="model"></b>"Model"</span>
      <span><i class="good"></i>"Fits well"</span>
      <span><i class="poor"></i>"Doesn't"</span>
      <span><i class="faint"></i>"Lost in the noise"</span>
    </figcaption>
  </figure>
}

fn grade_text(swing: FullSwing) -> Text {
  match swing {
    :clear(fit_percent) => "is {fit_percent}% accounted for by the model"
    :lost_in_noise => "is lost in the noise"
  }
}

fn scores_text(swings: [FullSwing]) -> Text {
  var clear = List<Text>()
  for i, swing in swings {
    if swing is :clear(fit_percent) { clear.push("{fit_percent}% of swing {i + 1}") }
  }

  lost = swings.size - clear.size
  rest = if lost == 0 { "" } else { " {lost.with_noun("is", "are")} lost in the noise." }
  "The model accounts for {wording.list(clear)}.{rest}"
}

fn path_through(values: [F64], scale: Scale) -> Text {
  corners = List.filled_by(values.size, i => {
    "{(100.0 * F64(i) / F64(values.size)).to_fixed(2)} {scale.percent(values[i]).to_fixed(2)}"
  })

  "M{corners.join("L")}"
}

fn ticks_from(start: F64, length: F64) -> List<Tick> {
  var ticks = List<Tick>()
  for second in 0..=(start + length).to_int_clamped() by seconds_between_ticks {
    if F64(second) < start { continue }
    ticks.push(Tick { label: "{second} s", percent: 100.0 * (F64(second) - start) / length })
  }

  ticks
}

// A bar for each station, at the instant when the widest one is at its crest. Bars that point the
// same way move together.
pub view ShapePicture(mode: Mode, is_moving: Bool) {
  <ul class="parts" class.moving={is_moving} style.--period="{mode.period_seconds}s">
    for part in mode.parts {
      <li class="{part.side.name}">
        <StationName station={part.station}/>
        <span class="beam"><Bar part={part}/></span>
        <span class="height">"±{(1000.0 * part.height_hertz).to_fixed(1)} mHz"</span>
      </li>
    }
  </ul>
}

view Bar(part: Part) {
  <i
    class="station"
    style.--hue={hue_of(part.station)}
    style.--lag={part.degrees / 360.0}
    style.--facing={part.degrees.to_radians().cos().round_to(3)}
    style.width="{50.0 * part.share}%"
  ></i>
}
