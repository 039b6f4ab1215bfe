# After the Generator Trips

When a power station drops out, the grid's frequency falls and distant regions swing against one
another. This page is for the analyst who has to measure that. She gives it a day of fast readings
from several substations, and it finds the disturbances. For each, it gives the initial slope, the
lowest point and the recovery. It also shows which stations swung together, and which swings died
out too slowly.

It runs in the browser with no server, and readings never leave the device. It's written in Stet,
whose pages are experimental, and it has only been tried in Chromium.

## Measure a trip

Start the page from the project's folder, and go to http://127.0.0.1:8080.

```sh
stet run --watch
```

It opens on a made-up day from a small simulated grid, and says what was planted there, so that you
can check its findings. To try a file, paste this into another shell. It writes trip.csv, in which
four stations fall by 300 mHz at 12:00:20, swing and recover. It also writes regions.csv, which
gives each station a region and each region its inertia in GW·s.

```sh
python3 - > trip.csv <<'END'
from math import exp, sin, tau
print("time,Ayr,Bude,Crewe,Deal")
for row in range(1500):
    t = row / 10
    fall = min(max(-60 * (t - 20), 5 * (t - 85)), 0)
    swing = exp(-0.082 * (t - 22)) * sin(tau * max(t - 22, 0) / 2.5)
    cells = [f"{50 + (fall + height * swing) / 1000:.6f}" for height in (40, 20, -24, -36)]
    print(f"12:{row // 600:02}:{t % 60:04.1f}", *cells, sep=",")
END

cat > regions.csv <<'END'
station,region,inertia
Ayr,North,150
Bude,North,150
Crewe,South,150
Deal,South,150
END
```

Press **Open readings** and choose trip.csv. The heading says "Grid-wide fall at 12:00:20.0", and
these figures are under it:

| Initial slope | Lowest point | Halfway back | 90% back |
|-|-|-|-|
| −60.0 mHz/s | 49.700 Hz (−300 mHz, after 5.0 s) | 35.0 s | 59.0 s |

Below the chart, it says "Ayr and Bude swing against Crewe and Deal." They do so every 2.50 s with
3.2% damping, so the swing is marked "Dies out too slowly".

Now press **Regions** and open regions.csv there. The page adds "About 720 MW of generation lost",
and the sentence on the swing becomes "North swings against South."

## What is proved and what is only tested

Stet proves the program's claims for every input. In brief, they say that:

- A jump that only one station saw is never called grid-wide. It takes two, and a majority.
- A decay is only quoted when enough full swings are scored as fitting the model well.
- Arrivals that are within one sample of each other are tied.
- The lowest point is the lowest in the stretch that was searched, and isn't in a kick that was
  found.
- Power is withheld when the slope was found to lack a region or to have a dip or a surge in it.
- The warnings under a disturbance's figures are in the downloaded findings too.

The measurements themselves are only tested. That includes when a fall starts, and so its slope,
depth, recovery and power, which all count from there. So is finding the disturbances, the arrivals,
the kicks and the dips, and fitting the swings. All of the test readings are synthetic, and none
came from a real grid.

The proofs stop at the values and sentences that are handed to the page, and at the findings' rows.
What's drawn, which disturbance's figures are shown, and reading and writing files are only tested.
A proof also says nothing about a calculation that stops with an error. Whatever the compiler can't
prove safe, such as an index or a sum, is checked as the page runs.

`stet prove` proves the claims, and `stet test --scripts` runs the tests, many of which need
Chromium. Each rule below says just which part of it is proved, and then gives its limits.

## Using the page

Pick a disturbance from the pins or the list. Drag the chart to move it, and double-click, pinch or
Ctrl-scroll to zoom. **Measure** lays a ruler over it, **Download** gives the findings or the
readings as CSV, and **How it works** has the methods and the keys. Nothing is kept after a reload.

- The ruler keeps its ends in order, so its fields swap if From is typed past To. With the ruler
  from 10.4 to 24.8 s, typing 30 under From and then 40 under To measures from 24.8 to 40 s.
- "Readings round this disturbance" stops 10 s before the next grid-wide one. So it can end before a
  jump or a swing that came in those 10 s, and nothing says so.
- Downloaded readings put an apostrophe before a station's name that begins with `+`, `-`, `=` or
  `@`. When they're opened again, that station has a new name and so no region.

### Files of readings

**Open readings** takes one CSV file or several, with a time and then a column for each station. The
time may have a date, as in `2027-01-09 14:05:09.1`. The grid may be at 50 or 60 Hz, with a whole
number of readings a second from 5 to 240, up to 24 stations, 50 million readings and 400 MB. The
largest files take up to about half a minute to open.

A file's earliest row goes to the nearest sample, and the rest are counted from it. Columns with the
same name in different files are one station. A column is left out, with a note, unless most of its
readings are within 3 Hz of 50 or 60. One that's kept keeps all of its readings from 40 to 70 Hz.

- Only the numbers are looked at, a file at a time. So a column of 48 kV is still taken for a
  station, and a station is left out of a file that mostly has it at 46 Hz.
- A file is only named for its station if it has no other columns, so two that are headed
  `time,frequency,kV` are one station, and are refused if they disagree.
- Files with only times of day begin on the same day, unless one mostly overlaps another that runs
  across midnight. So one for 23:00 and one for 00:00 are the two ends of one day, and a trip at
  midnight is cut in two.
- If the stations' rows take turns in one file, no two have a reading at the same sample. A trip is
  then listed as a "Jump at one station" for each of them, with no figures.
- A meter that repeats each reading, as when an export fills a slower one forward, is taken at its
  word. The start, the slope, the power and the first arrival can then be far off, with no warning.

### Setting regions

**Regions** puts each station in a named region, and gives each region its inertia, from 0.1 to
10,000 GW·s. They can be changed, cleared, downloaded, or opened as CSV. That file is opened or
dropped in **Regions**, and not with the readings. A made-up day offers its own three regions, and
says how far each shock's inertia was from theirs.

They stay when other readings are opened, and are used only while every open station has one.
Otherwise the page names the stations that have none, and measures without regions. A station that
isn't open counts as having no readings. Setting, changing or clearing the regions finds the
disturbances again, and the selected one stays selected if it's still found. If it has become part
of another, that one is selected.

**Regions with a blank name, a station given twice, a bad inertia or two inertias for one region are
refused.** The page says where, and keeps the regions that it had.

- *Proved:* the regions that are kept never have an empty name, an inertia out of range, a station
  twice or two inertias for one region. A row with sound cells is refused just when it would repeat
  a station or change a region's inertia. There are no regions to measure by while an open station
  has none, and otherwise there's one for each that's kept.
- *Only tested:* reading the cells, the file and the form, which names count as the same, which
  stations and inertia each region is measured with, keeping what she had, finding the disturbances
  again and keeping the selection.
- Names that differ only in their capitals are the same. An inertia with a comma is refused, since
  1,200 could be read two ways. So is a file with no stations. In the form, a station that has no
  region yet may be left blank, and one that isn't open may be removed.

## The rules

A *jump* is a change over 2 s of at least the *threshold*, which the page calls "Smallest jump".
That starts at 20 mHz, or higher if the meters are noisy. The *common frequency* is the average of
the sound stations, and the figures are measured on it. A station's *arrival* is when it left its
earlier course. The rules speak of a fall, and a rise is the same upside down, with "dip" and
"surge" changing places.

### What is called grid-wide

**A jump seen at only one station is never called grid-wide.** It takes two stations that jump the
same way, and a majority. Without regions, that's more than half of the stations that have readings.
Coming back from a spike isn't a second jump: at least half of the change has to have come since the
reading of 1 s ago, or since that of 3 s ago.

- *Proved:* each listed disturbance is judged at one moment, by just the stations whose own readings
  jump then. It's grid-wide exactly when it meets this rule, or with regions the next. Failing that,
  it's regional exactly when two or more jump either way. One that's renamed after a kick was
  grid-wide by this rule first.
- *Proved:* on a level grid, spikes that never come at two stations at once are never grid-wide or
  regional. That covers any regions and any number of spikes of any size, with missed readings and
  with noise of under a quarter of the threshold, so long as a meter is never off its level a second
  after it was.
- *Only tested:* the same on a drifting grid, and choosing the moment and the direction to judge. So
  it isn't proved that every disturbance is listed, or that a grid-wide one is never called
  regional.
- Two meters that each move the same way within 2 s can't be told from a disturbance that's
  spreading, unless one has only come back from a spike of up to 1 s. A spike isn't listed if its
  meter has no reading 2 s before it.
- The page takes each name to be a meter of its own. If two agree wherever both have a reading, it
  warns you.
- The threshold goes by the typical meter, so a few noisy ones aren't warned of. They can fill the
  list with thousands of disturbances, whose findings are then slow to download.

**With regions, the majority is one of inertia, and the weighted frequency has to move too.** At
each moment, a region's inertia is split equally among its stations that have the readings to show a
jump, which are that moment's and the one 2 s before. The inertia that jumps one way, less any that
jumps the other, has to be more than half of the total. It still takes two stations, so a heavy
region's only meter can't make a jump grid-wide by itself.

In the same 2 s, the stations' frequency, weighted by inertia, has to move that way by over half the
threshold. That goes by every station that has a value at both ends once gaps of up to 0.2 s are
bridged. A region with no station to go by is left out, of this and of the total. The sentence under
the heading gives the shares that fell and rose, to the nearest 1%, at the moment when the stations
were counted. If the weighted frequency was all that was lacking then, it says so.

- *Proved:* a listed disturbance's shares are those that the stations' own readings give at the
  moment when it's judged. It's grid-wide exactly when two stations and such a majority jump its
  way, and the weighted frequency has moved so. The proof takes the bridge's values as they're
  given. A region's inertia is split exactly, among up to 24 stations, so it has no more say for
  having more meters. However many stations saw a grid-wide jump, their regions have more than half
  of the inertia that was reporting. A share is rounded to the nearest 1%.
- *Only tested:* turning an inertia into whole joules, finding the moment and the direction to look
  at (against a plain model), the bridge's values and the sentence. One that's renamed after a kick
  is held to the same rule in the readings without the kick.
- The majority is exact for inertias of up to nine decimals. It goes by the shares before they're
  rounded, so one that's shown as 50% may be just enough.
- A heavy region's frozen meters can make a real trip regional, since they still have readings.
  Nothing says that those never changed.
- If all of a heavy region's meters miss over 0.2 s, the rest are the whole grid then and 2 s later,
  so their swing can be grid-wide. The sentence then gives shares of the inertia "that was
  reporting".
- A swing only cancels if the inertias are in the right proportion, and each region's meters are
  typical of it. A wide one that doesn't can still be grid-wide.
- No meter is left out of the weighted frequency, so a bad one can hold back a jump's name or help
  to give it.

### Where one disturbance ends and the next begins

**Whatever happens in the minute after a grid-wide disturbance is part of it,** but for a larger one
the other way, and it goes on until there's been no grid-wide jump for 10 s. Past the first minute,
a note says how long it ran. So its time is up 70 s after it was noticed, or 10 s after its last
grid-wide jump if that's later. Stations that are still jumping then are listed, once, as a regional
disturbance. That begins when two stations next jump together, and its swing is fitted from then.

- *Only tested:* all of it, on drawn swings and trips.
- A second trip in that time isn't listed by itself. After a fall, it deepens the lowest point and
  usually spoils the fit. After a larger rise, or 15 minutes into a fall, it isn't measured at all.
- A swing that begins after the trip's fit, which ends 42 s in, and is over before that time is up,
  isn't fitted. Nor is one that only a single station keeps up.
- A swing that's grid-wide itself keeps the trip's time from being up. It isn't fitted, and there's
  only a note that the stations kept jumping.
- The trip's own swing is listed again if it lasts that long, and so is one from before the trip.
- In any regional disturbance, other jumps are part of it until no two stations have jumped together
  for 10 s, unless they're grid-wide.

**A fall after a rise is listed if it goes farther below the earlier level than the rise went
above.** That takes a grid-wide jump downward in the rise's time, and goes by the common frequency.
It's measured from its own start, and has a minute of its own. The rise is listed too, and followed
until the fall begins, unless they began within 2 s of each other. A kick that's found is neither
the rise nor the fall.

- *Only tested:* all of it, on drawn rises, surges, swings, kicks and meters' own jumps.
- A fall that goes no farther below is part of the rise, and shows only on the chart, with no
  warning. So is one of 150 mHz from a rise of 100 that has stayed, and one of 300 after a surge of
  400. The rise counts until 10 s after the fall's lowest point.
- The fall has to stay that low for over 0.5 s, so a brief dip in a rise isn't listed. It also has
  to go below by over half the threshold, and by that much more than a swing that had already gone
  as far both ways. A grid that drifts under a lasting grid-wide swing can still have a fall listed.
- For this, the common frequency only leaves out meters that jump by themselves. One that creeps off
  can hide a fall, or make one of a quick return from a rise.
- A trip that runs on from such a return, with no pause, counts from where the return began.
- The rise's swings are fitted over the usual 40 s, so the trip's may spoil the fit or be given
  twice.

### The common frequency

**Without regions, every station counts alike. With them, a region counts by its inertia alone,**
however many of its stations are in the common frequency, so long as one is. A region's frequency is
the plain average of those stations at that moment, and the common frequency is the regions'
average, weighted by inertia. The figures, the chart, the ruler and the swings use it. Timing
arrivals, leaving out stations and counts such as "4 of 6 stations" still go by stations.

- *Only tested:* all of it, against a plain model on drawn regions and gaps, and with one to five
  meters in a region.
- Without regions, there's no power or table of regions, and a region that has most of the stations
  will seem to swing less than it does. With them, a heavy region's only meter counts for a lot, and
  so do its faults.

**A meter that jumps by itself or leaves the others is left out,** so that its own jump isn't given
as the lowest point. In the first 70 s, a jump of its own that lasts over 0.2 s is known by a step
of 20 mHz in one sample, four times any other station's nearby. One that freezes, creeps off or is
cut off from the grid is left out if it stays 20 mHz to one side of most stations for 10 s. That
takes three stations, most of which are still moving.

With regions, a grid-wide disturbance has the figures of the stations that gave it its name. Any
other station is left out, and named, if it hardly moves, or stays 20 mHz to one side of those for
10 s. So if the grid splits, the more numerous meters can't outvote the inertia.

- *Only tested:* all of it, on drawn jumps, and on drawn grids in which a light region rises, stays
  level or sinks.
- A station that's only dropped after the first 70 s isn't named, on the page or in the Notes. Its
  region is, if that leaves it missing. The ruler and the chart's "Common" line still have that
  station, so they can show its jump, and nothing says that they differ from the figures.
- Two meters of four that jump far together can have the sound two left out, as having hardly moved.
  The page and the Notes then name those, but not the two that jumped.
- A region that's back within 10 s, or is off by less, stays in the weighted average.
- If the grid only splits after both sides have jumped the same way, they both gave it its name. The
  side with fewer stations is then left out, whatever its inertia. In any split, what the other side
  did is in no figure, and shows only on the chart.

**A region with no station in the common frequency is missing, and the rest are weighted without
it.** It's warned of by name if that happens in the stretch that's searched for the lowest point, or
before the recovery is seen. A kick that's passed over doesn't make a region missing.

- *Proved:* a disturbance with figures has a frequency for every region, and it has no values if all
  of the region's stations are left out or not open. If it lacks a value in that time, other than in
  a kick, the notes for the page and the findings name the region.
- *Only tested:* that a long gap, or a meter that's dropped later, leaves a region without a value,
  and that no other region is named.

### Where a trip starts

**A sharp trip counts from its break, and any other from where the frequency left its course.** The
start is the first of these that there is:

1. *A sharp break.* A drift of up to half the threshold in 2 s is part of the frequency's course,
   however late it begins. A trip that breaks from that course by twice the threshold in its first
   second counts from the break, on a calm grid or amid a swing that cancels. With no drift, that
   can be a few samples before its first arrival. One that spreads still begins at its first
   station.
2. *The sample before the first arrival* among the common frequency's stations. That's passed over
   if there's a plain corner and any of these is so:
   - In the 10 s before, a station went the other way by over 10 mHz in 2 s, and by more than its
     noise.
   - The trip began in the readings' first second.
   - The common frequency fell by over 10 mHz from the corner until the arrivals' start.
   - The stations began to swing just before the corner, and the common frequency stayed within
     5 mHz, or rose by over 10 mHz in a rise that the fall takes in.
3. *A plain corner* in the common frequency, which is where that takes up half of the pace of its
   steepest second. If it had been level for 3 s until shortly before, the start is where it left
   that level by 5 mHz. A corner is plain if there are 0.2 s of readings before it and one just
   after, and the frequency was level for the second before, or hadn't fallen as fast for 0.5 s in
   the 5 s before.
4. *The sample before the trip was noticed,* with a warning that no arrival could be timed.

The arrivals stay as they're timed. The heading's time moves with the start, or else a note gives
it. Whichever start is given, the figures and the power stay as they're measured from it, and the
page and the Notes warn that:

- It may be *late,* if the common frequency is by then over half the threshold below its highest in
  the 2 s before, or in as much of them as there is.
- It may be *early,* and the slope and power too small, if the common frequency falls, in some
  second within the first 4 s, by over half the threshold and over three times as far as in the
  first second. The slope's window makes no difference to that. A second's fall is from its first
  value to its last. If the first second lacks one at either end, its pace is taken from the rest,
  and with under two values there's no warning.

All of this is *only tested,* on drawn drifts, leads, swings and trips, on a calm grid and near a
file's beginning, at thresholds of 10 to 80 mHz and 5 to 50 readings a second. Each warning is tried
on both sides of its limits. The rule's own limits are these:

- The sizes of the drift and the break allow for noise, which can still tip one that's near its
  limit. With up to 0.4 mHz rms, 3 of 12,000 drawn sharp trips were over 0.1 s out.
- There's no sharp break if the drift is larger, or the trip falls by less in its first second, as
  one that's slow, spreads or gathers pace may. Nor is there if a swing doesn't cancel, or a gap
  hides the corner. A drift can then make the start early or late. One the other way can still delay
  the start of a steep trip that spreads or gathers pace.
- Anything under half the threshold a second can pass for a drift. So the slow first part of a trip
  isn't in its figures, if it's under half the threshold in all and a sharp break follows.
- A swing can make a drift grid-wide, if it's right at the limit or the meters are noisy. A sharp
  trip in its time still counts from its own break. But if the drift went the other way, and
  farther, the trip is part of that rise.
- A wide swing that doesn't cancel, as it may not without regions, leaves no plain corner, and so
  leaves the start to the arrivals. That can be late, or early if the swing began in the last 3 s,
  and is only warned of as above.
- A trip that spreads slowly leaves its course after its first arrival, so by its corner it counts
  from later than it would on a calm grid.
- If a kick hides the start, that's found by following the fall back into the kick. The common
  frequency's stations are followed across a gap of up to 0.2 s too.
- A start that's under about 0.7 s early, or over 4 s, isn't warned of, though its slope is too
  small.
- A sound start can be warned of as late if the grid was sinking by over 5 mHz/s, at the usual
  threshold. It can be warned of as early for a second trip in the first 4 s, a swing that doesn't
  cancel or a dip.

### Arrivals

**Stations whose arrivals fall within one sample of each other are shown as tied.**

- *Proved:* a grid-wide disturbance's arrivals are just those that were timed. Any two within a
  sample share a place and name each other, no station is named that's farther off, and none is
  placed ahead of another unless it was at least two samples earlier. The findings' "First arrival"
  names every station within a sample of the earliest and says "(tied)", or else names it alone.
- *Only tested:* which stations are timed, finding each one's arrival, and that a tied "First
  arrival" names nobody from a later place.
- A station that's back on its course before any other has left it hasn't been reached yet. A
  meter's own jump that runs on into the trip, or comes after another station's arrival, is taken
  for its arrival.
- Ties can overlap, as at samples 0, 1 and 2. The whole chain then shares a place, and each row
  names only its own ties.

**Arrivals that a drift may have set are warned of.** They stay as they're timed, with a footnote.
It's given if the first station was falling by under 30% of the threshold a second over the 0.6 s
round its arrival. If that arrival is before the trip's start, anything under the threshold a second
will do, and so will a drift in the common frequency in the 3 s before.

- *Only tested:* all of it, on drawn drifts at one station, one region or all of them.
- A slow swing, or a trip that gathers pace slowly, can bring the warning with no drift.
- If the start stays with the drift, as a slow trip's does, an arrival in the last 0.3 s before the
  trip or amid a swing may not be warned of. Nor is one that a drift only delayed.

### The lowest point and the recovery

**The lowest point is the lowest in the stretch that's searched.** It's looked for over the first
70 s at least, and then for as long as a new low has come within the last minute, but no further
than a recovery is followed. That's for 15 minutes, or until the next grid-wide disturbance that
isn't only a kick. If that limit or the readings end the search as it's still falling, the page says
that it hadn't been seen to turn.

- *Proved:* it's a value of the common frequency, and none from the fall's start to the search's end
  is lower. The search runs at least until 10 s after the disturbance ends and a minute after the
  lowest point. Only the end of the readings, a limit of 15 minutes or a later grid-wide disturbance
  cuts it short. Past its least length, it stops at the first low that stands for a minute.
- *Only tested:* the common frequency's stations and values, whether there's a fall to measure, that
  the least search is 70 s, which later disturbance ends it, and whether it was seen to turn.

**A lowest point that the stations disagree on is warned of.** If the stations in the common
frequency are further apart there than half of the fall's depth, the page names the highest and the
lowest, with their readings and how far apart they were. The figures stay as they're measured.

- *Proved:* given the stations' readings and the depth, two are picked just when any two are that
  far apart, and they're the highest and the lowest.
- *Only tested:* which readings those are, and the depth. A station that has been dropped by then
  doesn't count.
- Meters that are off by less, or are all off alike, still move the lowest point with no warning. So
  can one of only two that freezes, or one that creeps off and back within 10 s. A wide swing on a
  shallow fall, or a meter that always reads high, can bring a warning on a sound figure.

**Each region has its own slope and lowest point,** over the same window and in the same stretch,
without kicks and meters' own jumps. The lowest region is marked, or all that tie as shown.

- *Proved:* the search for a region's lowest point gives a value of its frequency in that stretch,
  and none there is lower.
- *Only tested:* all the rest.
- A slope is blank if over a quarter of its window is. A lowest point is blank if the region was
  missing at the common frequency's lowest point and has no reading as low, since it would then only
  make the region look safe. After any other gap it's given, and the region is warned of.

### Kicks

**A kick is never given as the lowest point.** A kick is up to 0.2 s of readings, at two stations or
more, that stray from the straight line across them: by at least 5 mHz, by more than the meter's
noise or rounding can, and three times as far as the readings for 0.2 s on either side do, other
kicks apart. The slope, the lowest point, the recovery and the swings pass over it, and the page and
the Notes say when it was. If it was in the slope's window, they say that the slope and the power
may be off. With no grid-wide jump left, it's named "Only a kick", and there are no figures.

- *Proved:* once a kick has been found, the common frequency has no value in it, so the lowest point
  isn't there. If it begins before the search ends, the notes for the page give its time.
- *Only tested:* finding kicks, and all the rest, on falls and rises with known answers, and kicks
  that are drawn at random.
- A dip that lasts longer, or that all the readings begin or end in, is measured as a fall. So is a
  kick right beside a sharp bend, if it's smaller than about 0.6 s of the fall, or 1.2 s at 5
  readings a second. The first crest of a swing that's over 1.7 Hz and dies at once can be taken for
  a kick.
- One that's missed beside a very steep fall moves the slope, as from −600 mHz/s to −527, and is
  only warned of if the frequency turns back by the threshold.
- The chart and the ruler still show a kick.

**A disturbance is never named against its fall.** If it was first seen as a kick that went the
other way, its name, time, stations and arrivals are the fall's, from the readings without the kick.

- *Proved:* the name agrees with the figures, in the findings too. A "Grid-wide fall" is measured
  downward and a "Grid-wide rise" upward, and "Only a kick" has no figures. One that's renamed has
  the stations and all the timed arrivals of a jump in the readings without kicks.
- *Only tested:* that it's measured the way the frequency really went, finding that it's only a
  kick, and that the list and the heading agree.
- If it was first seen going the fall's way, it keeps the time and the arrivals that its kick gave
  it. If the fall begins at another moment, the figures and the swings count from then, and a note
  says so. A kick that too few stations saw for it to be grid-wide, or too little of the inertia, is
  still a regional disturbance.

### Dips and surges

**A figure that a brief dip or surge may have set is warned of, and no power is quoted from such a
slope.** The figures stay as they're measured. There are four signs in the common frequency:

| The sign | What's warned of | Power |
|-|-|-|
| It turns back by the threshold or more within the slope's window. | A dip may have set the slope. | Withheld for a dip |
| The window ends in a dip. Within 0.5 s afterward, it comes back by the threshold in 0.2 s, and to at least that far above its lowest in the window. | Only the power | Withheld for a dip |
| The trip begins on top of a surge of the threshold or more, whose end is steeper than the rest of the window by the threshold in 0.2 s. | The surge is in the slope, and in the level that the depth counts from. | Withheld for a surge |
| It turns back by the threshold within 0.5 s after the lowest point. | A dip may have set that point and the recovery. | Still given |

- *Proved:* when power is withheld, a surge or a dip is among the reasons just when it was found, so
  both are if both were.
- *Only tested:* finding them, the warnings and the words for each reason, on drawn dips and surges.
- A dip that runs on past the end of the window doesn't bring the warning about the slope. One that
  lasts over 0.5 s past the window or fades slowly there can't be told from the fall, and power is
  quoted from it. One that lasts over 0.5 s after its lowest reading isn't warned of either, and nor
  is any that comes back by less than the threshold.
- A surge that comes once the fall is under way only shows by turning back, so it's called a dip, in
  the warning and in the reason.
- A dip is only looked for in the common frequency, so one in a light region can set that region's
  figures with no warning.

### Power lost

**Power lost is never quoted from a slope that lacks a region, or that a dip may have set.** It's
2 × the total inertia × the slope ÷ 50 or 60 Hz, to the nearest 10 MW. It's withheld, and the page
and the Notes say why, if the slope is unknown, goes against the fall or may have been set by a dip
or a surge, or if a region is missing at any moment in the window.

- *Proved:* with regions and figures, power is withheld exactly when one of those reasons was found.
  The findings' cell is then blank, and the notes for the page and the findings say so. When it's
  quoted, no region was found to be missing at any point that the slope is fitted to.
- *Only tested:* the figure itself, that a long gap makes a region missing, and that the slope takes
  in every region.
- It's an estimate, and is off by as much as the inertia is. That changes through the day as plant
  comes on and goes off, but the page has one figure for each region. Any part of the grid that's in
  no region is left out, and makes it low.
- It's the imbalance over the window, and not what tripped. Loads, batteries and governors that
  respond within the window make it low, and more so over 2 s. On made-up days, it's up to 15% low
  over 1 s, after allowing for the inertia. A second trip in the window adds to it.
- If the swings don't cancel, it can be off either way, and most of all over 0.5 s.

### Missed readings

**A missed reading never counts as seeing a jump or fixes an arrival, and a long gap that may have
moved the lowest point or the recovery is warned of.** In the common frequency, a straight line
bridges a station's gap of up to 0.2 s. For a longer one in the stretch that's searched for the
lowest point, or before the recovery is seen, the page and the Notes name the station and when its
first began. They do the same for a gap that kept its station out of the common frequency, unless
the station was silent throughout. They also name any station in the common frequency whose missed
readings may hide an earlier arrival than the first that's listed.

- *Proved:* a listed jump has real readings at both ends, and a listed arrival has them at its
  sample and the one before. The bridging step changes no real reading, and fills in no gap that's
  longer than the limit that it's given.
- *Proved:* if a station in the common frequency has a gap of over 0.2 s that reaches into the
  stretch that was searched, or comes before 90% back has held, the notes for the page and each of
  the disturbance's rows in the findings name the station and when that gap or an earlier one began.
  Each gap that's named is real and that long.
- *Only tested:* that the common frequency is bridged with a limit of 0.2 s, the bridge's values,
  and the warnings for a gap that kept its station out or may hide an arrival.

**A stretch of over 2 s in which no station has a reading is told of beside the list.** The page
says how many there are, and when the longest began and how long it was. They aren't listed as
disturbances or put in the findings, and a trip whose whole fall is in one still isn't found.

- *Proved:* every such stretch is found, once and whole, and no other is.
- *Only tested:* the sentence. Of two that are equally long, it gives the earlier.
- Its length is that of the missed readings, so 21 at 10 a second are 2.1 s. Blank rows at either
  end of a file count too.

### Swings

**Swings are looked for after a jump, from 0.1 to 2 Hz.** They're measured from the common frequency
of the stations in the fit. The sentence on who swings against whom names a region if all of its
stations in the fit are on one side, or all take little part, or all are out of step.

- *Only tested:* all of it.
- A swing that's just outside that range is shown with the nearest period inside it. A ripple that's
  faster than half the rate of the readings can pass for a slow swing.
- A swing whose period is near 2 s or 1 s makes no jump, so it's only found in another disturbance's
  fit. Only its first stroke can be a jump, if it begins abruptly.
- A swing that's seen at only one station isn't fitted, and at 10 readings a second a fast, wide one
  during a trip is left out as the meter's own jump. Either could be a plant whose swings die too
  slowly.
- A swing that dies out too slowly can hide beside one that dies fast. The page may then only give a
  decay that isn't quoted, or just "Dies out fast enough" if their periods are within about 10%.
- A trip that spreads, or a region that falls by itself, can show a slow swing that isn't there,
  with no decay quoted.
- Quiet meters whose readings have only two decimals can show "A swing grows" in an even recovery,
  when nothing swings. Nothing mentions the rounding.
- If gaps keep a whole region out of the fit, the others are measured without it. The page names
  those stations.
- One blank cell at the very end of the fit keeps its station out of all of it. That can change
  the sides, or hide a swing that dies out too slowly.

**Decay is quoted only when enough full swings fit the model well.** A full swing fits well if the
model accounts for 85% of it. At least four have to, and they have to be three quarters of the
swings that stand clear of the noise. When a decay is withheld, the period and the model's curve are
still shown, so you can see why.

- *Proved:* the fitted stretch is cut into as many whole periods as it holds, each to the nearest
  value. They don't overlap, and each is scored once, on its own values. A decay is handed to the
  page exactly when those scores meet the rule, and one that's withheld has no damping ratio, range
  or verdict in the findings.
- *Only tested:* the fit and the period that it gives, the formula for a score, and the noise. The
  tests use swings with known periods and decays, and swings that no single decay describes.
- The noise is what the stations did in the 20 s before. If that's over three times what the model
  leaves over, it may have been the swing building up, so no more of it counts than 8% of the
  threshold.

**A quoted damping ratio has a range, and one that spans 5% is "Too close to call".** The ends are
rounded outward to 0.1%. A swing dies out fast enough if the whole range is 5.0% or more, and too
slowly, or not at all, if the whole of it is under 5.0%. So 4.9% to 5.0% is too close to call. The
list then says "Swings may die too slowly", unless another swing certainly does.

The range allows for the grid's own ringing. Its height at the swing's period is measured in the
20 s before, one period at a time. The margin on each side is 1.25 times the most that ringing of
that height could move the fitted ratio, to first order, by taking from the early swings and adding
to the late ones. The height is taken as at least that of the ringing that the model leaves over,
and at most ten times that, since any more was the swing itself as it built up.

- *Proved:* given its range, a decay gets just that verdict, and the findings give the range's ends
  and that verdict, which is "Too close to call" if it spans 5%. That a range includes its figure is
  checked on every call.
- *Only tested:* the margin. Of 2,707 ranges on drawn trips, **98% held the true ratio**, and two
  swings were put on the wrong side of 5%. The swings were 20 to 60 mHz high, with periods of 1 to
  5 s and 1 to 9% damping, under 0.5 or 2 mHz rms of random ringing of three kinds. The worst share
  was 96%, for 2 mHz that hardly dies away. analysis/margin.tests draws more of the same.
- The range is cautious: at 2 mHz, about half of those swings were too close to call. It's no
  guarantee, though. It's the same width on both sides, it can miss if the ringing is a large share
  of the swing's height, and it doesn't allow for two swings whose periods are too near to be told
  apart. With no readings before the disturbance, it rests on what's left over alone.

### The findings' Notes

**Whatever the page warns of about a disturbance, its findings' Notes say too.** Besides the alerts
under the figures, that's an unknown slope, a fall that hadn't turned, the stations left out of the
common frequency or the fit, a period that's only rough, the footnotes to the arrivals, the doubts
about one station's jump, and a threshold that's under the noise. It's also any two stations that
may be one meter, if each jumped or has an arrival. A swing's verdict has its own column.

- *Proved:* each of a disturbance's rows has the alerts under its figures, and the sentences about
  the stations left out, the fit and the arrivals.
- *Only tested:* the rest, and that the views have no others. A page test plants troubles of sixteen
  kinds, with regions and without, and looks in the Notes for each warning that shows.

## The code

In site/src, readings/ makes and reads recordings, analysis/ has the rules and the measurements, and
plot/ has the charts' geometry. None of those has any state. session.stet and loading.stet hold the
state, and views/ draws it. A recording goes through analysis/ in this order:

1. disturbances.stet finds the disturbances. sighting.stet and shares.stet say what each is called,
   and reversals.stet finds a fall after a rise. silences.stet finds the stretches with no readings.
2. looks.stet looks at one disturbance as the meters gave it, and then at a grid-wide one again in a
   copy without its kicks (kicks.stet). It takes the stations from members.stet, their common
   frequency from weighting.stet, and the start from starts.stet and drift.stet. The copy has its
   own count of samples, which `SecondLook.new` turns back into the recording's.
3. study.stet makes a `Study` from those looks, with the figures (fall.stet), the arrivals
   (arrivals.stet and ranking.stet), any gaps or stations that disagree (weak_spots.stet) and the
   swings (swings.stet, periods.stet, decay.stet and margin.stet).
4. doubts.stet, power.stet and regional.stet work out the rest from a study, when it's asked for.

durations.stet has the lengths of time that those steps share, and readings/roster.stet has the
rules for setting regions. The claims in disturbances.stet, swings.stet, study.stet, wording.stet,
warnings.stet and exports.stet carry the rules to what's shown and downloaded. A new warning goes in
warnings.stet, and in its `every_warning`, so that the findings have it. A word that differs between
a fall and a rise goes in wording.stet's `Words`.

The tests share three files of helpers. readings/signals.tests makes recordings with known answers,
analysis/studies.tests studies them, and fixtures.tests opens them in the page. Page tests read back
what's shown and downloaded, and compare it with answers worked out by hand. In the built page,
test/whole_day.py opens a 74 MB day, and test/readme_example.py runs the example above. The spec
functions and the tests' plain models are kept apart from the code that they check, on purpose.

The page uses Stet's look, data table, gestures, uploads, dialog, combobox, menus, shortcuts,
tooltips and icons. The regions are set in a form and not in the data table's grid, which takes each
cell by itself, where a new region and its inertia have to be taken together. It leaves out
extra/zoomable, which magnifies a picture where a chart has to be redrawn along one axis, and
widgets/range_slider, whose thumbs can't pick a second out of a day. The ready-made views are
buttons and not tabs, since they all move the same chart. A refused file is an alert and not a
toast, so that it stays while the file is mended.
