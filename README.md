# After the Generator Trips

When a power station drops out, the grid's frequency falls and distant regions swing against one
another. This page takes a day of fast readings from several substations and finds those moments.
For each, it measures the initial slope, the lowest point and the recovery, separates the swings
from the common fall, and shows who moved with whom and which swings died out too slowly.

It runs in the browser with no server, and readings never leave the device. It's written in Stet,
whose pages are experimental, and it has only been tried in Chromium.

    stet run --watch       # serves it at http://127.0.0.1:8080
    stet prove             # proves the claims
    stet test --scripts    # runs the tests, most of which need Chromium

## Using it

The page opens on a made-up day, from a small simulated grid, and says what was planted in it so
that you can check the findings. Pick a disturbance from the pins or the list. Drag the chart to
move it, and double-click, pinch or Ctrl-scroll to zoom. **Measure** lays a ruler over it,
**Download** gives the findings as CSV, and **How it works** has the methods and the keys.

**Open readings** takes one CSV file or several, with a time and then a column for each station:

    time,North,Middle,South
    2027-01-09 14:05:09.0,50.002,50.001,50.002
    2027-01-09 14:05:09.1,49.961,49.998,50.001

The grid may be at 50 or 60 Hz, with a whole number of readings a second from 5 to 240, up to 24
stations, 50 million readings and 400 MB. Each row goes to the nearest sample, and columns with the
same name are one station. Nothing is kept after a reload.

## The rules that it keeps

**A jump seen at only one station is never called grid-wide.** A jump is a change over 2 s of at
least the chosen threshold. That starts at 20 mHz, or higher if the meters are noisy. Coming back
from a spike isn't a second jump: at least half of the change has to have come since the reading of
1 s ago, or since that of 3 s ago.

- *Proved:* whatever the readings, a listed disturbance has just the stations whose own readings
  jump at its sample, each way. It's grid-wide just when at least two, and more than half of those
  with readings, jump its way. Otherwise it's regional just when two or more jump either way.
- *Proved:* on a level grid, spikes that never come at two stations at once are never grid-wide or
  regional. That covers any number of spikes of any size, with missed readings and with noise of
  under a quarter of the threshold, so long as a meter is never off its level a second after it was.
- *Only tested:* the same on a drifting grid, and finding the moments and the direction to look at,
  and so that no disturbance is missed.
- Two meters that each move the same way within 2 s can't be told from a disturbance that's
  spreading, unless one has only come back from a spike of up to 1 s. A spike isn't listed if its
  meter has no reading 2 s before it.
- The page takes each name to be a meter of its own. If two have identical readings, it warns you.

**Decay is quoted only when enough full swings fit the model well.** A full swing fits well if the
model accounts for 85% of it. At least four have to, and they have to be three quarters of the
swings that stand clear of the noise. A damping ratio under 5% is too slow.

- *Proved:* the fitted stretch is cut into as many whole periods as it holds, each to the nearest
  value. They don't overlap, and each is scored once, on its own values. A decay is handed to the
  page exactly when those scores meet the rule, and one that's withheld has no damping ratio in the
  findings. One that's quoted is judged fast enough exactly when it's 5.0% or more.
- *Only tested:* the fit and the period that it gives, the formula for a score, and the noise. The
  tests use swings with known periods and decays, and swings that no single decay describes.
- When a decay is withheld, the period and the model's curve are still shown, so you can see why.

**Stations whose arrivals fall within one sample of each other are shown as tied.**

- *Proved:* a grid-wide disturbance's arrivals are just those that were timed. Any two within a
  sample share a place and name each other, no station is named that's farther off, and none is
  placed ahead of another unless it was at least two samples earlier. The findings' "First arrival"
  names every station within a sample of the earliest and says "(tied)", or else names it alone.
- *Only tested:* which stations are timed, finding each one's arrival, and that a tied "First
  arrival" names nobody from a later place.
- Ties can overlap, as at samples 0, 1 and 2. The whole chain then shares a place, and each row
  names only its own ties.

**The lowest point is the lowest in the stretch that's searched.** It's looked for over the first
70 s at least, and then for as long as a new low has come within the last minute, but no further
than a recovery is followed. If that limit or the readings end the search as it's still falling, the
page says that it hadn't been seen to turn. A rise is treated like a fall, upside down.

- *Proved:* it's a value of the common frequency, and none from the fall's start to the search's end
  is lower. The search runs at least until 10 s after the disturbance ends and a minute after the
  lowest point. Only the end of the readings, the 15 minutes or a later grid-wide disturbance cuts
  it short. Given how far it has to go at least, it stops at the first low that stands for a minute.
- *Only tested:* the common frequency's stations and values, whether there's a fall to measure and
  when it starts, that the least search is 70 s, which later disturbance ends it, and whether it was
  seen to turn.

**A kick, or one meter's own jump, is never given as the lowest point.** A kick is up to 0.2 s of
readings, at two stations or more, that stray from the straight line across them: by at least 5 mHz,
by more than the meter's noise can, and three times as far as the readings for 0.2 s on either side
do, other kicks apart. The slope, the lowest point and the recovery pass over it, and the page and
the findings' Notes say when it was. With no grid-wide jump left, there are no figures.

- *Proved:* once a kick has been found, the common frequency has no value in it, so the lowest point
  isn't there. If it begins before the search ends, the notes for the page give its time.
- *Only tested:* finding kicks and meters' own jumps, and all the rest, on falls and rises with
  known answers, and kicks and jumps that are drawn at random.
- The rule has limits. A dip that lasts longer, or that all the readings begin or end in, is
  measured as a fall. So is a kick right beside a sharp bend, if it's smaller than about 0.6 s of
  the fall, or 1.2 s at 5 readings a second. The first crest of a swing that's over 1.7 Hz and dies
  at once can be taken for a kick.
- If a kick hides the start of a fall, the start is found by following the fall back into the kick.
- In the first 70 s, a meter's own jump that lasts over 0.2 s is known by a step of 20 mHz in one
  sample, four times any other station's nearby. One that creeps in can't be told from a swing.
- A disturbance keeps the label and the time that its kick gave it. If the fall itself goes the
  other way or begins at another moment, the figures are the fall's, and the note says so. The chart
  and the ruler still show the kick.

**A missed reading never counts as seeing a jump or fixes an arrival, and a long gap that may have
moved the lowest point is warned of.** In the common frequency, a straight line bridges a station's
gap of up to 0.2 s. For a longer one in the stretch that's searched for the lowest point, the page
and the Notes name the station and when its first began. They do the same for a gap that kept its
station out of the common frequency, unless the station was silent throughout.

- *Proved:* a listed jump has real readings at both ends, and a listed arrival has them at its
  sample and the one before. Bridging changes no real reading and fills in no gap of over 0.2 s.
- *Proved:* if a station in the common frequency has a longer gap that reaches into the stretch that
  was searched, the notes for the page and every one of the disturbance's rows in the findings name
  the station and when that gap or an earlier one began. Each gap that's named is real and that
  long.
- *Only tested:* the bridge's values, the warning for a gap that kept its station out, and timing a
  fall's start again after a kick.
- If the first arrival is itself in a gap, times count from the first one that could be timed.

The proofs stop at the values and sentences that are handed to the views, and at the findings' rows.
No claim covers what's drawn, which study the page picks, the slope and the recovery, or reading and
writing files. Page tests read those back and compare them with answers worked out by hand, and
test/whole_day.py opens a 74 MB day in the built page. All of the test readings are synthetic, and
none came from a real grid. No claim is only tested, and none says anything of a call that panics:
indexes, sums and `require` lines that the compiler can't prove are checked as the page runs.

## What to bear in mind

- The common frequency is a plain average of the stations, and swings are measured from it. If most
  of the stations are in one region, that region will seem to swing less than it does.
- Whatever happens in the minute after a grid-wide disturbance is part of it. A second trip then
  deepens the lowest point, and usually spoils the fit.
- A recovery is followed for 15 minutes, or until the next grid-wide disturbance that isn't only a
  kick.
- Swings are only looked for after a jump, and only from 0.1 to 2 Hz.

## The code

In site/src, readings/ makes and reads recordings, analysis/ has the rules and the measurements, and
plot/ has the charts' geometry. None of those has any state. session.stet and loading.stet hold the
state, and views/ draws it. The rules are in sighting.stet, decay.stet, periods.stet, ranking.stet,
fall.stet, kicks.stet and gaps.stet. The claims in disturbances.stet, swings.stet, study.stet,
wording.stet and exports.stet carry them to what's shown and downloaded.

The page uses Stet's look, data table, gestures, uploads, dialog, menus, shortcuts, tooltips and
icons. It leaves out extra/zoomable, which magnifies a picture where a chart has to be redrawn along
one axis, and widgets/range_slider, whose thumbs can't pick a second out of a day. The ready-made
views are buttons and not tabs, since they all move the same chart. A refused file is an alert and
not a toast, so that it stays while the file is mended.
