# Reviews

## 2027-01-09, of 73bb25b

I drove the built page in Chromium, and read back the page and its downloads. All readings were
synthetic. These showed nothing wrong:

- The ticket's cases 1 to 7 in their main forms, and four made-up days with their own regions.
- Files with a byte order mark, semicolons, tabs, reversed rows, jitter, zones, Unix times or a wrong
  date, and ones cut short or opened twice. Rates from 5 to 240, and 60 Hz. Bad files of regions.
- Changing the regions and the threshold and changing them back, and reopening the downloads, but for
  bugs 4 and 5.
- The proved rules on spikes that take turns, chained ties, and silences of 2.0 and 2.1 s.
- 140 drawn trips on a two-region grid. With regions, 136 were one grid-wide fall with a slope within
  20%. The other four were barely over the threshold, and were regional.
- 260 drawn mixes of falls, swings, kicks, gaps and frozen meters. None panicked.
- Two 369 MB days of 24 stations. Each opened in under 25 s, and took regions in about 6 s.

The inputs below use TICKET.md's six stations, regions, **fall** and **swing**, at 10 readings a
second for 150 s, with t in seconds from 12:00:00. There's no noise unless it's given.

### Bugs, worst first

**1. A trip is called a "Grid-wide rise", and its fall is in no figure or note, if the stations
first go up.**

- Input: case 2 without regions, but with a swing every 1 s in place of every 3 s.
- Right: a "Grid-wide fall" to about 49.700 Hz, as it is with regions. All six stations fall by
  300 mHz, and README.md says that a disturbance is never named against its fall.
- Seen: "Grid-wide rise", a highest point of 50.007 Hz (+7 mHz), 90% back in 0.3 s, and a slope of
  −86.9 mHz/s. The warnings are of a brief surge and a bad meter. None says that the grid fell.

The same comes of each of these:

- Without regions, the usual swing on a fall of 20 mHz/s for 15 s.
- All six are 50 mHz high at t = 20.1, 20.2 and 20.3, and fall from t = 20.3. Regions don't help.
- All six fall at 600 mHz/s for 1 s, with a kick of +200 mHz at t = 20.1. README.md says that such a
  kick can be missed and move the slope, but not that the trip is lost.
- All six rise at 15 mHz/s for 2 s from t = 20 and come back at 1 mHz/s, and the fall is added from
  t = 30. With regions it's "About 180 MW of load lost", 90% back in 10.0 s, and has no warning about
  its figures. README.md says that a trip in the first minute isn't listed but "deepens the lowest
  point". Here the 720 MW trip shows only on the chart. Without regions, so does a fall that comes 5
  to 30 s after case 1's swing.

**2. A trip that comes while stations are swinging is timed late, so its slope, power, depth and
recovery are wrong, with no warning about them.**

- Input: with regions, the swing from t = 48, and at all six a fall of
  100 × s × exp(−s / 5) mHz, where s = t − 60.
- Right: the figures of the fall by itself, since the swing cancels exactly in the common frequency.
  The chart shows that level until 12:01:00.0.

| | Start | Slope | Power | Depth | 90% back |
|-|-|-|-|-|-|
| The fall by itself | 12:01:00.0 | −81.7 mHz/s | 980 MW | 184 mHz | 24.5 s |
| Seen with the swing | 12:01:00.8 | −57.3 mHz/s | 690 MW | 155 mHz | 17.9 s |
| Seen with it from t = 40 | 12:01:00.4 | −68.8 mHz/s | 830 MW | 175 mHz | 21.9 s |

The second row's only note is that North's arrivals can't be fixed, and the third has none. With the
ticket's fall from t = 60 and the swing from t = 48, it starts at 12:01:01.3, and is 252 mHz deep for
300 and 90% back in 49.1 s for 59.0, with no note.

One station is enough, and it needs no regions. Let all six fall at 20 mHz/s for 5 s, and give Crewe
a steady ripple of 9 mHz at 1 Hz. The start goes from 12:00:20.2 to 12:00:21.5, the depth from 99 to
80 mHz, and 90% back from 22.8 to 17.7 s.

**3. One blank cell can hide a swing that dies out too slowly.**

- Input: just Ayr, Bude and Ely, without regions. All fall, with the swing at H = 44, 42 and −43 and
  0.4 mHz rms of noise. Ely is blank at t = 61.9 alone.
- Right: "Ayr and Bude swing against Ely" every 3.00 s at 3.8%, "Dies out too slowly". That's the
  answer if the blank is at t = 61.8 or 62.0, and Ely has 399 of the fit's 400 readings.
- Seen: "no swing stands clear of the noise", and "Gaps in the readings keep Ely out of the fit". The
  findings have no swing.

In case 2 with Ely and Fleet both blank at t = 61.9, "North swings against South" becomes "Ayr and
Bude swing against Crewe and Deal".

**4. "Readings round this disturbance" can end before the disturbance.**

- Input: Bude is 200 mHz low at t = 53 alone, and all six fall from t = 60. Select the jump at
  12:00:53.0, and download its readings.
- Right: a file that has the jump.
- Seen: its last row is 12:00:50.3, and opened again it has "No disturbances". The same happens to a
  regional swing at t = 53. Nothing says so, and a jump just before a trip is one that she'd want to
  keep.

**5. Downloaded readings rename a station that begins with `+`, `-`, `=` or `@`.**

- Input: case 2 with a station called `+400 kV` in the readings and the regions. Download the
  readings round the disturbance, and open that file.
- Right: the same station and figures. The downloaded regions do keep the name.
- Seen: it's now `'+400 kV`, which the page says has no region. So the slope is −43.2 mHz/s for
  −60.0, and there's no power.

### For the owner to decide

README.md names each of these gaps. I tried them, and each could mislead an analyst.

1. **Should one moment be enough to make a swing grid-wide?** With regions, case 1 is again a
   "Grid-wide rise" of 0 mHz with "About 0 MW of load lost" if Ely and Fleet are blank at t = 20.5
   alone. It's also grid-wide if they report every other sample, or if the readings have two decimals,
   and in 12 of 30 draws with 1 mHz of noise at 50 readings a second.
2. **Should a swing that moves the common frequency by nothing be grid-wide?** With North at 50 GW·s,
   South at 250, H = 88, 84, 76, 72, −17 and −15, and 0.1 mHz of noise, it's a "Grid-wide rise" of
   0 mHz.
3. **Should frozen meters be warned of?** Case 4's trip is regional, and nothing says that South's
   readings never changed. With only two stations, one that freezes at t = 23.5 makes the lowest
   point 49.745 Hz for 49.700, with no warning.
4. **Should a longer dip be warned of?** One of 100 mHz at all six from t = 20.6 to 21.7 gives
   2,360 MW for 720. One of 200 mHz from t = 24.1 to 25.7 gives 49.500 Hz for 49.700. One of 45 mHz in
   North from t = 24.9 to 25.2 gives North 49.655 Hz. None has a warning about those figures.
5. **Should bad meters be able to set the lowest point?** If two of four drop by 600 mHz for 2 s in a
   fall to 49.900 Hz, it's 49.306, and the sound two are named as having hardly moved. One of six that
   creeps 120 mHz off and back in 8 s gives 49.680 Hz for 49.700, with no warning.
6. **Should a second trip be listed?** Two falls 30 s apart are one, to 49.550 Hz. A note says that
   the stations kept jumping.
7. **Should one plant's swing be fitted?** One of 60 mHz every 0.8 s at Ayr, with 0.6% damping, is a
   "Jump at one station". In a trip, Ayr is left out as having "jumped by itself".
8. **Should a swing be judged at 10 readings a second with no warning about ripples?** A ripple of
   9.2 Hz is given as a swing every 1.25 s that "Dies out too slowly".
9. **Should two meters' faults be grid-wide?** Of three stations, one's lasting step of 40 mHz and
   another's spike a second later are a "Grid-wide rise". One file under two names is a "Grid-wide
   fall" at 2 of 2 stations, though that's warned of.
10. **Should files on either side of midnight be joined?** With only times of day, a trip at 23:59:58
    is two grid-wide falls, nearly a day apart, to 49.886 and 49.700 Hz. Each has a warning.
