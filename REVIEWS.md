# Reviews

Mended since: bugs 1 and 2 and questions 1 and 2 of the first review, and bugs 1, 3 and 5 and
questions 1 and 2 of the second. README.md has the rules for those, and their limits.

## 2027-01-09, of 73bb25b

I drove the built page in Chromium, and read back the page and its downloads. All readings were
synthetic. These showed nothing wrong:

- The ticket's cases 1 to 7 in their main forms, and four made-up days with their own regions.
- Files with a byte order mark, semicolons, tabs, reversed rows, jitter, zones, Unix times or a wrong
  date, and ones cut short or opened twice. Rates from 5 to 240, and 60 Hz. Bad files of regions.
- Changing the regions and the threshold and changing them back, and reopening the downloads, but for
  bugs 4 and 5.
- The proved rules on spikes that take turns, chained ties, and silences of 2.0 and 2.1 s.
- 140 drawn trips on a two-region grid. With regions, 136 were one grid-wide fall with a slope within
  20%. The other four were barely over the threshold, and were regional.
- 260 drawn mixes of falls, swings, kicks, gaps and frozen meters. None panicked.
- Two 369 MB days of 24 stations. Each opened in under 25 s, and took regions in about 6 s.

The inputs below use TICKET.md's six stations, regions, **fall** and **swing**, at 10 readings a
second for 150 s, with t in seconds from 12:00:00. There's no noise unless it's given.

### Bugs, worst first

**1. A trip is called a "Grid-wide rise", and its fall is in no figure or note, if the stations
first go up.**

- Input: case 2 without regions, but with a swing every 1 s in place of every 3 s.
- Right: a "Grid-wide fall" to about 49.700 Hz, as it is with regions. All six stations fall by
  300 mHz, and README.md says that a disturbance is never named against its fall.
- Seen: "Grid-wide rise", a highest point of 50.007 Hz (+7 mHz), 90% back in 0.3 s, and a slope of
  −86.9 mHz/s. The warnings are of a brief surge and a bad meter. None says that the grid fell.

The same comes of each of these:

- Without regions, the usual swing on a fall of 20 mHz/s for 15 s.
- All six are 50 mHz high at t = 20.1, 20.2 and 20.3, and fall from t = 20.3. Regions don't help.
- All six fall at 600 mHz/s for 1 s, with a kick of +200 mHz at t = 20.1. README.md says that such a
  kick can be missed and move the slope, but not that the trip is lost.
- All six rise at 15 mHz/s for 2 s from t = 20 and come back at 1 mHz/s, and the fall is added from
  t = 30. With regions it's "About 180 MW of load lost", 90% back in 10.0 s, and has no warning about
  its figures. README.md says that a trip in the first minute isn't listed but "deepens the lowest
  point". Here the 720 MW trip shows only on the chart. Without regions, so does a fall that comes 5
  to 30 s after case 1's swing.

**2. A trip that comes while stations are swinging is timed late, so its slope, power, depth and
recovery are wrong, with no warning about them.**

- Input: with regions, the swing from t = 48, and at all six a fall of
  100 × s × exp(−s / 5) mHz, where s = t − 60.
- Right: the figures of the fall by itself, since the swing cancels exactly in the common frequency.
  The chart shows that level until 12:01:00.0.

| | Start | Slope | Power | Depth | 90% back |
|-|-|-|-|-|-|
| The fall by itself | 12:01:00.0 | −81.7 mHz/s | 980 MW | 184 mHz | 24.5 s |
| Seen with the swing | 12:01:00.8 | −57.3 mHz/s | 690 MW | 155 mHz | 17.9 s |
| Seen with it from t = 40 | 12:01:00.4 | −68.8 mHz/s | 830 MW | 175 mHz | 21.9 s |

The second row's only note is that North's arrivals can't be fixed, and the third has none. With the
ticket's fall from t = 60 and the swing from t = 48, it starts at 12:01:01.3, and is 252 mHz deep for
300 and 90% back in 49.1 s for 59.0, with no note.

One station is enough, and it needs no regions. Let all six fall at 20 mHz/s for 5 s, and give Crewe
a steady ripple of 9 mHz at 1 Hz. The start goes from 12:00:20.2 to 12:00:21.5, the depth from 99 to
80 mHz, and 90% back from 22.8 to 17.7 s.

**3. One blank cell can hide a swing that dies out too slowly.**

- Input: just Ayr, Bude and Ely, without regions. All fall, with the swing at H = 44, 42 and −43 and
  0.4 mHz rms of noise. Ely is blank at t = 61.9 alone.
- Right: "Ayr and Bude swing against Ely" every 3.00 s at 3.8%, "Dies out too slowly". That's the
  answer if the blank is at t = 61.8 or 62.0, and Ely has 399 of the fit's 400 readings.
- Seen: "no swing stands clear of the noise", and "Gaps in the readings keep Ely out of the fit". The
  findings have no swing.

In case 2 with Ely and Fleet both blank at t = 61.9, "North swings against South" becomes "Ayr and
Bude swing against Crewe and Deal".

**4. "Readings round this disturbance" can end before the disturbance.**

- Input: Bude is 200 mHz low at t = 53 alone, and all six fall from t = 60. Select the jump at
  12:00:53.0, and download its readings.
- Right: a file that has the jump.
- Seen: its last row is 12:00:50.3, and opened again it has "No disturbances". The same happens to a
  regional swing at t = 53. Nothing says so, and a jump just before a trip is one that she'd want to
  keep.

**5. Downloaded readings rename a station that begins with `+`, `-`, `=` or `@`.**

- Input: case 2 with a station called `+400 kV` in the readings and the regions. Download the
  readings round the disturbance, and open that file.
- Right: the same station and figures. The downloaded regions do keep the name.
- Seen: it's now `'+400 kV`, which the page says has no region. So the slope is −43.2 mHz/s for
  −60.0, and there's no power.

### For the owner to decide

README.md names each of these gaps. I tried them, and each could mislead an analyst.

1. **Should one moment be enough to make a swing grid-wide?** With regions, case 1 is again a
   "Grid-wide rise" of 0 mHz with "About 0 MW of load lost" if Ely and Fleet are blank at t = 20.5
   alone. It's also grid-wide if they report every other sample, or if the readings have two decimals,
   and in 12 of 30 draws with 1 mHz of noise at 50 readings a second.
2. **Should a swing that moves the common frequency by nothing be grid-wide?** With North at 50 GW·s,
   South at 250, H = 88, 84, 76, 72, −17 and −15, and 0.1 mHz of noise, it's a "Grid-wide rise" of
   0 mHz.
3. **Should frozen meters be warned of?** Case 4's trip is regional, and nothing says that South's
   readings never changed. With only two stations, one that freezes at t = 23.5 makes the lowest
   point 49.745 Hz for 49.700, with no warning.
4. **Should a longer dip be warned of?** One of 100 mHz at all six from t = 20.6 to 21.7 gives
   2,360 MW for 720. One of 200 mHz from t = 24.1 to 25.7 gives 49.500 Hz for 49.700. One of 45 mHz in
   North from t = 24.9 to 25.2 gives North 49.655 Hz. None has a warning about those figures.
5. **Should bad meters be able to set the lowest point?** If two of four drop by 600 mHz for 2 s in a
   fall to 49.900 Hz, it's 49.306, and the sound two are named as having hardly moved. One of six that
   creeps 120 mHz off and back in 8 s gives 49.680 Hz for 49.700, with no warning.
6. **Should a second trip be listed?** Two falls 30 s apart are one, to 49.550 Hz. A note says that
   the stations kept jumping.
7. **Should one plant's swing be fitted?** One of 60 mHz every 0.8 s at Ayr, with 0.6% damping, is a
   "Jump at one station". In a trip, Ayr is left out as having "jumped by itself".
8. **Should a swing be judged at 10 readings a second with no warning about ripples?** A ripple of
   9.2 Hz is given as a swing every 1.25 s that "Dies out too slowly".
9. **Should two meters' faults be grid-wide?** Of three stations, one's lasting step of 40 mHz and
   another's spike a second later are a "Grid-wide rise". One file under two names is a "Grid-wide
   fall" at 2 of 2 stations, though that's warned of.
10. **Should files on either side of midnight be joined?** With only times of day, a trip at 23:59:58
    is two grid-wide falls, nearly a day apart, to 49.886 and 49.700 Hz. Each has a warning.

## 2027-01-09, a second look, of 4a0c3e0

The code is as it was for the review above, so I looked where that one didn't. I drove the built page
in Chromium, with synthetic readings. These showed nothing wrong:

- Reopening the downloaded readings at seven rates from 5 to 240. The findings were the same.
- 300 drawn trips with a swing of up to 10 mHz in 2 mHz rms of ringing, and 64 with readings rounded
  to two or three decimals. No decay was put on the wrong side of 5%.
- Changing the regions, the threshold and the readings while 648 disturbances were being studied.
- Naming regions in the form by keyboard, and the page at a phone's width.
- Five files of 63 to 347 MB with drift, noisy meters or a day-long swing, at 20 and 5 mHz. Each
  opened in under 35 s, and none panicked.

The inputs are written as in the review above.

### Bugs, worst first

**1. A swing that never dies out isn't listed or warned of if it begins 42 to 70 s after a trip.**

- Input: Ayr, Bude, Crewe and Deal for 700 s, without regions, with H = 44, 42, −44 and −42. All
  fall, with the swing added, but fading by 0.17 a second in place of 0.08. From t = 89 to the end,
  add 3 × H × sin(2π (t − 89) / 3) mHz.
- Right: a swing that "Doesn't die out", or at least a note that the stations kept jumping. They
  swing by ±130 mHz for ten minutes, long after the trip's minute, and SPEC.md says that the page
  shows which swings die out too slowly. From t = 91, it's listed as a regional disturbance with that
  verdict.
- Seen: one disturbance, whose one swing is "8.0%, Dies out fast enough". The Notes are empty.

The same comes of one that builds up over a minute from t = 65 or 80, with or without two equal
regions.

**2. A meter that repeats each reading gives a wrong slope and power, with no warning.**

- Input: case 2 with regions, but Ely and Fleet take a reading on each whole second and repeat it in
  the next nine rows, as when an export fills a slower meter forward.
- Right: −60.0 mHz/s and 720 MW, or else a warning. A file of one reading a second is refused.
- Seen: a start at 12:00:20.6, −99.9 mHz/s and "About 1,200 MW of generation lost". North is given as
  reached first, where it was South. The only note is that the swing's period is rough.

If all six repeat, it's −27.3 mHz/s and 330 MW, and the Notes are empty.

**3. A file that begins just before a trip gives wrong figures, with no warning.**

- Input: with regions and 0.3 mHz rms of noise, all six fall by 100 × s × exp(−s / 5) mHz, where
  s = t − 20. The first row is at t = 19.3, as from a recorder that the trip sets off.
- Right: the figures that it has from t = 19.0, since the whole fall and 0.7 s before it are there.
  Or else the warning that it has from t = 19.5, that the start may be late. README.md only allows
  for a late start if a station was swinging or noisy.

| First row | Start | Slope | Power | Depth | 90% back | Notes |
|-|-|-|-|-|-|-|
| t = 19.0 | 12:00:20.0 | −81.7 mHz/s | 980 MW | 184 mHz | 24.4 s | none |
| t = 19.3 | 12:00:20.6 | −62.8 mHz/s | 750 MW | 167 mHz | 19.9 s | none |

**4. The ruler gives one meter's own jump as the lowest point, and the chart draws it as "Common".**

- Input: Ayr, Bude, Crewe and Deal for 400 s, with 0.1 mHz rms of noise. From t = 20 all fall at
  50 mHz/s to 49.800 Hz, sink at 2 mHz/s to 49.600 Hz at t = 124, and climb at 2 mHz/s. Crewe is
  900 mHz low from t = 110. Select the fall, choose **Recovery**, and measure from 0 to 200 s.
- Right: 49.600 Hz, as in the figures. The help says that the common frequency is without a station
  that jumped by itself, and README.md excuses the chart and the ruler only for a kick.
- Seen: the ruler says "Lowest 49.375 Hz at 104.0 s", just under a lowest point of 49.600 Hz at that
  same moment. The marks for the lowest point and the recovery float 225 mHz above the Common line,
  which never gets 90% back. Nothing says that the two differ.

If Crewe is only low from t = 110 through 111, the ruler says 49.401 Hz.

**5. On a 60 Hz grid, a column of voltages near 69 kV is taken for a station.**

- Input: a file headed `time,frequency,kV`, as in README.md, at 60 Hz and 69.0 kV. From t = 20 until
  21 they're 59.950 Hz and 68.9 kV.
- Right: a "Jump at one station", with the voltage left out, as it is at 138 kV. SPEC.md says that a
  jump seen at only one station is never called grid-wide.
- Seen: a "Grid-wide fall" at "2 of 2 stations", with a lowest point of 64.425 Hz. The only warning
  is that a bad meter may have set that.

With two stations that fall, each with a level 69.0 kV, the trip is regional and has no figures or
notes. At 50 Hz, columns of temperatures near 45 do the same, and ones of 66 kV have the file refused.

**6. Readings with two decimals can give "A swing grows" when nothing swings.**

- Input: Ayr, Bude, Crewe and Deal all fall, with no swing. They always read 0, 1, 4 and 5 mHz high,
  and are rounded to 0.01 Hz.
- Right: no swing, as with six decimals. The stations never move against one another.
- Seen: the list says "A swing grows". "Ayr and Bude swing against Crewe and Deal" every 2.00 s, and
  "Its height doubles every 1 min 27 s". Nothing mentions the rounding.

It takes quiet meters and an even recovery. With offsets of 0, 2, 4 and 6 mHz and a climb of 2 mHz/s,
it came in five of six draws with 0.1 mHz rms of noise, and in none with 0.3.

**7. A trip is only a "Jump at one station" if the stations' rows take turns in one file.**

- Input: Ayr and Bude fall, each at 10 readings a second, but Bude's times are 0.05 s later. They're
  merged into one file, so each row has one of them and a blank.
- Right: a "Grid-wide fall" to 49.700 Hz, as the same rows give in two files.
- Seen: two jumps at one station, 0.05 s apart, with no figures. Each says that "no other station was
  reporting". Five stations that take turns give five such jumps.

### For the owner to decide

README.md names the first three of these gaps.

1. **Should a lasting swing be grid-wide again and again?** With regions, take case 1's swing with no
   fading, for ten minutes. It's one regional disturbance without noise. With just 0.3 mHz rms it's
   seven grid-wide falls and rises, four of them with 0 MW lost, and nothing regional. README.md's
   one in 40 doesn't hold for a swing that lasts.
2. **What should a grid that splits be called?** With regions, let South fall and North rise half as
   far. It's a "Grid-wide fall" of 2 mHz with a slope of +30.0 mHz/s, since South, whose inertia
   named it, is left out as having parted. That's warned of, but no figure has its 300 mHz. The other
   way round, it's regional as "33% of the inertia fell", and South's rise of 150 mHz goes unsaid.
3. **Should a slow swing be able to hide beside a fast one?** Of 150 drawn trips with one swing
   damped by 6% or more and another by under 3%, 25 had no warning of a slow swing but a decay that
   wasn't quoted. Four had only "Dies out fast enough", all with periods within 10% of each other.
4. **Should a few noisy meters be warned of?** With 7 mHz rms at two of eight meters, at 50 readings
   a second, a day with nine trips lists 2,771 disturbances. Its findings took 90 s on a busy machine.
5. **Should the ruler's fields swap as she types?** With the ruler from 10.4 to 24.8 s, typing 30
   under From and then 40 under To measures from 24.8 to 40 s. The fields do show that.
