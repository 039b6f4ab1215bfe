// How the page measures things, what files it reads, and its keys.
import widgets/dialog
import widgets/shortcuts { Command }
import ../analysis/decay { fewest_good_swings, good_fit_percent }
import ../analysis/ringdown { fastest_hertz, slowest_hertz }
import ../analysis/sighting { jump_seconds }
import ../analysis/swings { fitted_seconds, settling_seconds }
import ../framing { Framing }
import ../readings/recording { fastest_rate, slowest_rate }

pub type Shortcut = previous | next | show(Framing) | measure | help

pub live commands: List<Command<Shortcut>> = [
  Command { id: :previous, label: "Previous disturbance", keys: "p" },
  Command { id: :next, label: "Next disturbance", keys: "n" },
  Command { id: :show(:first_seconds), label: Framing.first_seconds.label, keys: "1" },
  Command { id: :show(:swings), label: Framing.swings.label, keys: "2" },
  Command { id: :show(:recovery), label: Framing.recovery.label, keys: "3" },
  Command { id: :show(:everything), label: Framing.everything.label, keys: "4" },
  Command { id: :measure, label: "Measure", keys: "m" },
  Command { id: :help, label: "Help", keys: "?" },
]

const example_file = """
  time,North,Middle,South
  2027-01-09 14:05:09.0,50.002,50.001,50.002
  2027-01-09 14:05:09.1,49.961,49.998,50.001
  """

pub view Help(on.close) {
  <dialog.Dialog class="help" aria-label="Help" on.close={on.close()}>
    <header>
      <h2>"How it works"</h2>
      <button autofocus on.click={on.close()}>"Close"</button>
    </header>
    <p>
      "When a power station drops out, every generator on the grid slows down together, and distant "
      "regions swing against one another like weights on a spring. This page finds those moments and measures both."
    </p>
    <Methods/>
    <h3>"Your own readings"</h3>
    <p>
      "Open or drop one CSV file or several. They stay on this device. The first column is the time, "
      "and each other one is a station's frequency in hertz, at {slowest_rate} to {fastest_rate} readings a second. "
      "A time may also be a time of day, or a number of seconds. One that names a zone is shown in UTC. "
      "Leave a missed reading blank."
    </p>
    <pre>{example_file}</pre>
    <h3>"Getting around"</h3>
    <p>
      "Drag the chart to move it. To zoom, double-click, pinch, or hold Ctrl and scroll. "
      "While the chart has the focus, ← and → move it, + and − zoom, "
      "and Shift with ← or → reads each station at a moment."
    </p>
    <shortcuts.Sheet commands={@commands}/>
  </dialog.Dialog>
}

view Methods() {
  <dl class="methods">
    <dt>"Grid-wide"</dt>
    <dd>
      "At least two stations, and more than half of those reporting, have moved the same way over the same {jump_seconds} s. "
      "With regions, it takes two stations and more than half of the inertia, after taking off any that moved the other way. "
      "The frequency, weighted by inertia, also has to have moved that way by over half of the smallest jump. "
      "A region's inertia is split equally among its stations that are reporting, and a region with none is left out. "
      "A station that has only come back from a spike of up to 1 s doesn't count. "
      "Whatever follows in the next minute is part of the same disturbance, which goes on until there's been no grid-wide jump for 10 s. "
      "If two stations or more are still jumping then, that's listed as a regional disturbance."
    </dd>
    <dt>"A fall after a rise"</dt>
    <dd>
      "If the frequency then goes farther below its earlier level than it went above, the fall is listed, and measured from its own start. "
      "The rise is listed too, unless they began within 2 s of each other. The same goes upside down."
    </dd>
    <dt>"Common frequency"</dt>
    <dd>
      "The average of the stations, without any that was stuck, jumped by itself or parted from the others. "
      "A station's gap of up to 0.2 s is bridged by a straight line. "
      "The slope, the lowest point and the recovery are all measured on it."
    </dd>
    <dt>"Regions"</dt>
    <dd>
      "Once every station has a region, a region's frequency is the plain average of its stations, "
      "and the common frequency is the regions' average, weighted by inertia. "
      "A region with no station in it is missing, and the rest are weighted without it."
    </dd>
    <dt>"Power lost"</dt>
    <dd>
      "With regions, it's 2 × the total inertia × the slope ÷ 50 or 60 Hz. It's only as good as the inertia, "
      "and it's low if loads and batteries respond within the slope's window. "
      "It's withheld if the slope is unknown, goes against the fall, lacks a region or may have been set by a dip or a surge."
    </dd>
    <dt>"Slope and recovery"</dt>
    <dd>
      "The slope is that of the best straight line. Times are counted from the sample before the common frequency's first arrival. "
      "If the stations weren't calm before it, they're counted from where the common frequency left its course, so long as that's plain. "
      "A drift of up to half the smallest jump in {jump_seconds} s is part of that course, and a trip that breaks sharply from it counts from the break. "
      "There's a warning if it had already fallen by over half of the smallest jump in the {jump_seconds} s before, "
      "or if a later second of the first four falls by that much, and over three times as far as the first. "
      "A recovery counts once it has held for 3 s."
    </dd>
    <dt>"Lowest point"</dt>
    <dd>
      "The search for it goes on for as long as a new low has come within the last minute. "
      "There's a warning if the stations are further apart there than half of the fall's depth."
    </dd>
    <dt>"Kicks"</dt>
    <dd>
      "A short circuit can throw several meters off their course for an instant. If they're back within 0.2 s, "
      "those readings are left out of the slope, the lowest point, the recovery and the swings, though the chart and the ruler still show them. "
      "A longer dip is measured, with a warning if the frequency turns back by the smallest jump within the slope's window, "
      "or within 0.5 s after the lowest point."
    </dd>
    <dt>"Swings"</dt>
    <dd>
      "Fading sine waves from {slowest_hertz} to {fastest_hertz} Hz are fitted to all the stations at once, "
      "over {fitted_seconds} s that begin {settling_seconds} s in. A station's height is its height at that time."
    </dd>
    <dt>"Decay"</dt>
    <dd>
      "A full swing fits well if the model accounts for {good_fit_percent}% of it. A decay is quoted when at least "
      "{fewest_good_swings} do, and they make up three quarters of the swings that stand clear of the noise."
    </dd>
    <dt>"Its range"</dt>
    <dd>
      "Every grid rings a little by itself. The range beside a damping ratio is how far the ringing from before the disturbance, "
      "or what the model leaves over, could have moved it. If the range spans 5%, the swing is too close to call."
    </dd>
  </dl>
}
