// A small invented grid, which answers a shock by the swing equation. Nothing here says when the
// fall should arrive or how the regions should swing. That all follows from the masses and lines.
import math { tau }

// `inertia` is the megawatts that it takes to change the station's frequency by 1 Hz a second.
pub table Place | label: Str     | region: Str | inertia: F64 {
  skail         | "Skail"        | "North"     | 900.0
  orrin_falls   | "Orrin Falls"  | "North"     | 1000.0
  kelder        | "Kelder"       | "North"     | 950.0
  thornby       | "Thornby"      | "Middle"    | 1100.0
  ashmoor       | "Ashmoor"      | "Middle"    | 1050.0
  wyvern        | "Wyvern"       | "South"     | 1000.0
  marlow_cross  | "Marlow Cross" | "South"     | 1100.0
  penhale       | "Penhale"      | "South"     | 900.0
}

// `stiffness` is the megawatts that flow for each radian between the line's ends.
data Line { from: Place, to: Place, stiffness: F64 }

// Three stations in the north, two in the middle and three in the south, with weak ties between.
const lines: List<Line> = [
  Line { from: :skail, to: :orrin_falls, stiffness: 7000.0 },
  Line { from: :orrin_falls, to: :kelder, stiffness: 9000.0 },
  Line { from: :kelder, to: :thornby, stiffness: 2600.0 },
  Line { from: :thornby, to: :ashmoor, stiffness: 12000.0 },
  Line { from: :ashmoor, to: :wyvern, stiffness: 3000.0 },
  Line { from: :wyvern, to: :marlow_cross, stiffness: 9000.0 },
  Line { from: :marlow_cross, to: :penhale, stiffness: 6500.0 },
]

// These four are megawatts for each hertz, at each station. Loads and batteries answer at once,
// governors within seconds, and the control room makes up the rest at this much a second. The
// batteries and the control room follow the grid's average, so they don't damp its swings.
const load_relief = 50.0
const battery_gain = 110.0
const governor_gain = 420.0
const control_room_gain = 4.0
const governor_lag_seconds = 9.0

const steps_per_sample = 5

// Power that's gained at a place, or lost if it's negative, from `after` seconds onward.
pub data Shock { place: Place, megawatts: F64, after: F64 = 0.0 }

// Each of these is a change from before the shock.
data Machine { hertz: F64 = 0.0, radians: F64 = 0.0, governor_megawatts: F64 = 0.0 }

// The stabilizers resist a line's swinging as if they saw `stabilizer_seconds` ahead, so a larger
// number damps the swings harder. `spinning` scales the inertia, as plant comes on and goes off.
pub data Conditions { stabilizer_seconds: F64, spinning: F64 }

type Grid { machines: List<Machine>, conditions: Conditions, control_room_megawatts: F64 = 0.0 }

// Each place's change in frequency, in hertz, at each sample.
pub fn response(
  shocks: [Shock],
  conditions: Conditions,
  samples: Size,
  rate: Int,
) -> List<List<F64>> {
  var grid = Grid { machines: List.filled(Place.all.size, Machine {}), conditions }
  var traces = List.filled(Place.all.size, List<F64>())
  step = 1.0 / F64(rate * steps_per_sample)
  for sample in 0..samples {
    for place, machine in grid.machines { traces[place].push(machine.hertz) }
    surplus = surplus_at(shocks, F64(sample) / F64(rate))
    for _ in 0..steps_per_sample { grid.advance(surplus, step) }
  }

  traces
}

fn surplus_at(shocks: [Shock], seconds: F64) -> List<F64> {
  var surplus = List.filled(Place.all.size, 0.0)
  for shock in shocks {
    if seconds >= shock.after { surplus[Int(shock.place)] += shock.megawatts }
  }

  surplus
}

// Speeds move first and then angles, since that order neither feeds a swing nor drains it.
fn Grid.advance(edit self, surplus: [F64], seconds: F64) {
  inflow = @inflow()
  average = @machines.sum(machine => machine.hertz) / F64(@machines.size)
  @control_room_megawatts -= control_room_gain * average * seconds
  (support, spinning) = (@control_room_megawatts, @conditions.spinning)
  for place in Place.all {
    edit machine = @machines[Int(place)]
    wanted = support - governor_gain * machine.hertz
    machine.governor_megawatts += (wanted - machine.governor_megawatts) * seconds
      / governor_lag_seconds
    power = surplus[Int(place)] + inflow[Int(place)] + machine.governor_megawatts
    relief = -load_relief * machine.hertz - battery_gain * average
    machine.hertz += (power + relief) / (place.inertia * spinning) * seconds
    machine.radians += tau * machine.hertz * seconds
  }
}

// The megawatts that reach each place over its lines.
fn Grid.inflow(self) -> List<F64> {
  var inflow = List.filled(@machines.size, 0.0)
  for line in lines {
    from = @machines[Int(line.from)]
    to = @machines[Int(line.to)]
    lead =
      from.radians - to.radians + @conditions.stabilizer_seconds * tau * (from.hertz - to.hertz)
    inflow[Int(line.from)] -= line.stiffness * lead
    inflow[Int(line.to)] += line.stiffness * lead
  }

  inflow
}

test "the grid as a whole first falls at the lost power over its inertia, and then recovers" {
  conditions = Conditions { stabilizer_seconds: 0.1, spinning: 1.0 }
  traces = response([Shock { place: :skail, megawatts: -800.0 }], conditions, 9000, 10)
  momentum = Place.all.sum(place => place.inertia * traces[Int(place)][2])

  // Over those 0.2 s the grid is 10 mHz low on average, so loads and batteries give 12.8 MW.
  expect (momentum / 0.2).is_near(-800.0 + 12.8, 1.0)
  expect traces[Int(Place.skail)][2] < -0.05 and traces[Int(Place.penhale)][2] > -0.001
  expect traces.all(trace => trace[8999].abs() < 0.001)
}
