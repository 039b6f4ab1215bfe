// Draws trips on a grid that also rings at random, and holds the findings against the true decay.
import csv
import math { tau }
import random { Rng }
import ../exports { findings_csv }
import ../readings/signals { hiss, record, ringing, trip }
import ./studies { studies_of }

const seconds = 80

// The ringing has this many samples in which to build up before the readings begin.
const warming_samples = 2000

// What random shoves make of a swing, at 10 samples a second. Its root mean square is 1.
fn random_ringing(edit rng: Rng, period: F64, damping: F64) -> List<F64> {
  (turn, shrink) = (0.1 * tau / period, (-0.1 * damping * tau / period).exp())
  var values: List<F64> = [0.0, 0.0]
  for i in 2..warming_samples + 10 * seconds {
    values.push(
      2.0 * shrink * turn.cos() * values[i - 1] - shrink * shrink * values[i - 2] + rng.normal()
    )
  }

  kept = values[warming_samples..]
  size = (math.dot(kept, kept) / F64(kept.size)).sqrt()
  kept.map(value => value / size)
}

// Whether it's the trip's own swing that rings, one that's hardly damped, or each station apart.
type Background = same_swing | lasting_swing | each_station

data Quote { truth: F64, low: F64, high: F64, verdict: Text }

// The swing has a period of 1 to 5 s and 1 to 9% damping, and is 20 to 60 mHz high at Ayr, where
// the ringing is `loudness` millihertz. It's none if no decay is quoted for the swing.
fn quote_for(seed: Int, background: Background, loudness: F64) -> Quote? {
  var rng = random.new(seed)
  (period, damping) = (1.0 + 4.0 * rng.float(), 0.01 + 0.08 * rng.float())
  (height, shares) = (20.0 + 40.0 * rng.float(), [1.0, 0.5, -0.6, -0.9])
  rings = shares.map(
    _ => random_ringing(edit rng, period, if background == :lasting_swing { 0.01 } else { damping })
  )
  recording = record(4, seconds, (station, time) => {
    sample = (10.0 * time).round().to_int_clamped()
    own = if background == :each_station {
      rings[station][sample]
    } else {
      shares[station] * rings[0][sample]
    }

    trip(time - 30.0)
      + shares[station] * height * ringing(time - 32.0, period, damping)
      + loudness * own
      + 0.3 * hiss(4 * seed + station, time)
  })

  all = studies_of(recording)
  (found, studies) = (all.map(it => it.disturbance), Map.of(all, it => (it.disturbance.id, it)))
  rows = csv.rows(findings_csv(recording, found, studies, 20_000, 10), ',')
  row = try rows[1..].first_where(it => {
    number_in(rows[0], it, "Swing period (s)") is some(fitted)
      and fitted.is_near(period, 0.1 * period)
  })

  quoted = try number_in(rows[0], row, "Damping ratio (%)")
  Quote {
    truth: 100.0 * damping,
    low: number_in(rows[0], row, "Damping from (%)") else quoted,
    high: number_in(rows[0], row, "Damping to (%)") else quoted + 0.1,
    verdict: row[rows[0].find("Decay") else panic("that's a column")],
  }
}

fn number_in(names: [Text], row: [Text], name: Text) -> F64? {
  row[try names.find(name)].to_float()
}

fn quotes_for(trips: Size, background: Background, loudness: F64) -> List<Quote> {
  List.filled_by(trips, seed => seed).filter_map(seed => quote_for(seed, background, loudness))
}

fn Quote.holds(self) -> Bool { @low <= @truth <= @high }

fn Quote.is_misjudged(self) -> Bool {
  @verdict == if @truth < 5.0 { "Dies out fast enough" } else { "Dies out too slowly" }
}

test "on a grid that rings at random, nine ranges in ten hold the true damping ratio" {
  set_time_limit(300s)
  quotes =
    quotes_for(60, each(Background.same_swing, :lasting_swing, :each_station), each(0.5, 2.0))
  expect quotes.size >= 30 and 10 * quotes.count(it => it.holds()) >= 9 * quotes.size
  expect 50 * quotes.count(it => it.is_misjudged()) <= quotes.size

  // Ranges that were wide enough to hold anything would leave nothing judged.
  expect 3 * quotes.count(it => it.verdict != "Too close to call") >= quotes.size
}
