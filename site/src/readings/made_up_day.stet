// A made-up day: a wandering grid frequency, a few shocks to the model grid, and some meter faults.
import math { tau }
import random { Rng }
import ./grid_model { Conditions, Place, Shock }
import ./recording { Recording, Station, microhertz_per_hertz, missed }
import ./roster { Entry, Roster }

const rate = 10
const samples_per_hour = 3600 * rate
const sample_count = 24 * samples_per_hour

// The model grid has settled again well within this time.
const response_samples = 20 * 60 * rate

// The most by which a meter's reading is off, in hertz.
const meter_noise = 0.0007

pub type Mishap =
  | shock(shocks: List<Shock>, conditions: Conditions)
  | false_jump(place: Place, hertz: F64, samples: Int)
  | outage(place: Place, samples: Int)

// What was planted in the day, so that the page's findings can be checked against it.
pub data Incident { sample: Int, story: Text, mishap: Mishap }

// The model grid's own regions, with their usual inertia.
pub fn own_regions() -> Roster {
  var own = Roster()
  for place in Place.all {
    inertia = inertia_of(Place.all.filter(other => other.region == place.region))
    own.add(Entry { station: place.label, region: place.region, inertia }) catch refusal {
      panic("{refusal.problem}")
    }
  }

  own
}

// In GW·s, which is half of the gigawatts that would stop these places from 50 Hz in a second.
fn inertia_of(places: [Place]) -> F64 { places.sum(place => place.inertia) * 50.0 / 2000.0 }

// Plant comes on and goes off through the day, so a shock meets more or less inertia than usual.
pub fn Incident.inertia_story(self) -> Text? {
  :shock(_, conditions) = @mishap else return none
  usual = inertia_of(Place.all)
  percent = (100.0 * (conditions.spinning - 1.0)).round().to_int_clamped()
  apart = if percent == 0 {
    "within 1% of"
  } else {
    "{percent.abs()}% {if percent > 0 { "above" } else { "below" }}"
  }

  "The inertia was then {(usual * conditions.spinning).to_fixed(0)} GW·s, which is {apart} the {usual} GW·s of the day's own regions."
}

pub fn incidents(seed: Int) -> List<Incident> {
  var rng = random.new(seed)
  var planned: List<Incident> = [
    trip(edit rng, 0.07, ""),
    trip(edit rng, 0.012, ", with the stabilizers almost off"),
    trip(edit rng, 0.3, ", with the stabilizers turned right up"),
    double_trip(edit rng),
    lost_load(edit rng),
    line_switching(edit rng),
    false_jump(edit rng, 1),
    false_jump(edit rng, 60),
    outage(edit rng),
  ]

  // Each has a stretch of the day to itself.
  rng.shuffle(edit planned)
  stretch = sample_count / planned.size
  for position, edit incident in planned {
    incident.sample = position * stretch + rng.between(stretch / 5, stretch * 4 / 5)
  }

  planned
}

// A shock in the middle of the grid hardly sets its ends swinging, so these are near the ends.
fn outlying_place(edit rng: Rng) -> Place {
  places: List<Place> = [:skail, :orrin_falls, :kelder, :wyvern, :marlow_cross, :penhale]
  places[rng.below(places.size)]
}

fn any_place(edit rng: Rng) -> Place { Place.all[rng.below(Place.all.size)] }

fn shaken(
  edit rng: Rng,
  story: Str,
  take shocks: List<Shock>,
  stabilizer_seconds: F64,
) -> Incident {
  conditions = Conditions { stabilizer_seconds, spinning: 0.8 + 0.6 * rng.float() }
  Incident { sample: 0, story, mishap: :shock(shocks, conditions) }
}

fn trip(edit rng: Rng, stabilizer_seconds: F64, aside: Str) -> Incident {
  place = outlying_place(edit rng)
  megawatts = 10 * rng.between(60, 130)
  story = "{megawatts.with_commas()} MW of generation tripped at {place.label}{aside}."
  shaken(edit rng, story, [Shock { place, megawatts: -F64(megawatts) }], stabilizer_seconds)
}

fn double_trip(edit rng: Rng) -> Incident {
  first = Shock { place: outlying_place(edit rng), megawatts: -700.0 }
  second = Shock {
    place: outlying_place(edit rng),
    megawatts: -800.0,
    after: F64(rng.between(9, 14)),
  }

  story = "700 MW tripped at {first.place.label}, and 800 MW at {second.place.label} {second.after.to_fixed(0)} s later."
  shaken(edit rng, story, [first, second], 0.06)
}

fn lost_load(edit rng: Rng) -> Incident {
  place = outlying_place(edit rng)
  megawatts = 10 * rng.between(45, 70)
  story = "A smelter at {place.label} dropped {megawatts} MW of load."
  shaken(edit rng, story, [Shock { place, megawatts: F64(megawatts) }], 0.07)
}

// The power isn't lost, but has to find another way between two neighbors.
fn line_switching(edit rng: Rng) -> Incident {
  (from, to) = if rng.chance(0.5) {
    (Place.skail, Place.orrin_falls)
  } else {
    (Place.penhale, Place.marlow_cross)
  }

  shocks: List<Shock> = [
    Shock { place: from, megawatts: 500.0 },
    Shock { place: to, megawatts: -500.0 },
  ]
  shaken(edit rng, "A line between {from.label} and {to.label} was switched out.", shocks, 0.04)
}

fn false_jump(edit rng: Rng, samples: Int) -> Incident {
  place = any_place(edit rng)
  millihertz = 10 * rng.between(12, 30)
  lasting = if samples == 1 { "one sample" } else { "{samples / rate} s" }
  story = "The meter at {place.label} read {millihertz} mHz low for {lasting}."
  Incident { sample: 0, story, mishap: :false_jump(place, -F64(millihertz) / 1000.0, samples) }
}

fn outage(edit rng: Rng) -> Incident {
  place = any_place(edit rng)
  minutes = rng.between(10, 25)
  story = "The meter at {place.label} sent nothing for {minutes} minutes."
  Incident { sample: 0, story, mishap: :outage(place, minutes * 60 * rate) }
}

pub fn made_up_day(seed: Int) -> Recording {
  var rng = random.stream(seed, 1)
  common = wander(edit rng)
  var stations = List<Station>()
  for place in Place.all {
    stations.push(Station {
      name: place.label,
      readings: measured(common, u32.wrap(rng.next()) | 1),
    })
  }

  for incident in incidents(seed) { plant(edit stations, incident) }

  Recording { stations, sample_count, rate }
}

// The frequency that the whole grid shares, as a sum of slow waves. It's worked out once a second.
fn wander(edit rng: Rng) -> List<F64> {
  var hertz = List.filled(sample_count / rate + 1, 50.0)
  var period = 70.0
  while period < 30_000.0 {
    height = min(0.00016 * period.sqrt(), 0.009)
    phase = tau * rng.float()
    for second, edit value in hertz { value += height * (tau * F64(second) / period + phase).sin() }
    period *= 1.3 + 0.4 * rng.float()
  }

  hertz
}

// Millions of readings need noise, so it comes from a xorshift, which is far quicker than `random`.
fn measured(common: [F64], noise_seed: u32) -> List<i32> {
  var noise = noise_seed
  var readings = List.filled(sample_count, missed)
  for sample in 0..sample_count {
    noise ^= noise <<% 13
    noise ^= noise >> 17
    noise ^= noise <<% 5
    second = sample / rate
    drift = (common[second + 1] - common[second]) * F64(sample % rate) / F64(rate)
    error = meter_noise * (F64(noise & 0xffff) - F64(noise >> 16)) / 65536.0
    readings[sample] = in_microhertz(common[second] + drift + error)
  }

  readings
}

fn in_microhertz(hertz: F64) -> i32 { i32((hertz * microhertz_per_hertz).to_int_clamped()) }

fn plant(edit stations: List<Station>, incident: Incident) {
  start = incident.sample
  match incident.mishap {
    :shock(shocks, conditions) => {
      for place, trace in grid_model.response(shocks, conditions, response_samples, rate) {
        for offset, hertz in trace {
          stations[place].readings[start + offset] += in_microhertz(hertz)
        }
      }
    }
    :false_jump(place, hertz, samples) => {
      for sample in start..start + samples {
        stations[Int(place)].readings[sample] += in_microhertz(hertz)
      }
    }
    :outage(place, samples) => {
      for sample in start..start + samples { stations[Int(place)].readings[sample] = missed }
    }
  }
}
