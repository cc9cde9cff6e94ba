# Reviews
Each review describes the program as it was then. Bugs 1, 2, 4, 5 and 6 have since been fixed. The owner
has left bug 3 and the other findings as they are.

## 2027-01-08, of 2f63a7e
Three bugs were found, none of them in `--profile` itself.

**Tried, and found sound**
- The profiles of 1,500 simulated casts with swell, layers and lagging twins, a third of them with
  `--ignore`. All 134,361 rows matched a calculation from the saved grades in exact fractions.
- Saving through hard, symbolic and dangling links, pipes and other spellings of the inputs and the
  grades, and checking the saved grades as a cast.
- Odd numbers, a byte order mark, CRLF, a file that's doubled or cut short, and odd or extreme limits.
- Casts of 300,000 samples, with noise in every cell, wide windows or 2,000 options. The slowest took 2.1 s.

The cases below use this function, from the project's top. It makes a sound cast of one sample a second,
which soaks at 10 dbar until 59 s, rises to 2, goes down to 210 by 275 s, and comes back. Its first argument
adds the fault. `try ''` gives KEEP, with nothing lost.

    try() {
      awk 'BEGIN { OFS = ","; print "time,pressure,temperature_1,temperature_2,salinity_1,salinity_2"
        for (t = 0; t < 480; t++) {
          p = t < 60 ? 10 : t < 67 ? 69 - t : t < 275 ? t - 65 : 485 - t
          t1 = t2 = 5 - p / 1000; s1 = s2 = 33 + p / 1000
          '"$1"'
          print t, p, t1, t2, s1, s2
        } }' > tmp/cast.csv
      shift
      tmp/main tmp/cast.csv --limits examples/limits.json \
        --grades tmp/grades.csv --profile tmp/profile.csv "$@"
    }

### Bugs, worst first
**1. One false pressure in a burst is trusted, and the sound ones after it are called spikes.**

    try 'split("900 300 700 25 800 400", f); if (t >= 20 && t < 26) p = f[t - 19]'

- Right: six spikes, and KEEP, as when the 25 is 500. README.md calls a pressure a spike if the probe
  couldn't reach it "or come back from" it. From 25 dbar at 23 s to 10 at 26 s is over `max_speed`.
- Got: REPEAT, with 21 dbar lost. The 25 is good and ends the soak, the sound 10 at 26 s is a spike, and
  the real descent to 24 dbar is a reversal. The profile's row for 25 dbar holds the water from 10.
- It can also put false data in a kept drop. This burst on the way up gives KEEP, and a row for 225 dbar,
  though the probe only reached 210:

      try 'split("900 300 700 500 800 225 600 400", f); if (t >= 281 && t < 289) p = f[t - 280]'

- After a dropout, two spikes are enough. Here the 85 is good, four sound pressures are spikes, and 35 dbar
  are lost. Without the 900, the 85 is rejected.

      try 'if (t >= 116 && t < 124) s2 = ""; if (t == 124) p = 85; if (t == 126) p = 900'

- At 24 samples a second, 5 s of random pressures from 0 to 6,000 in the soak got 10 of 50 sound drops
  repeated, and 10 s got 22.

**2. Two stray quotes make the samples between them vanish.**

    try 'if (t == 116 || t == 146) s2 = "\""'

- Right: exit 2, as with one such quote. NOTES.md says that a stray quote refuses the file, even in an
  ignored cell, and SPEC.md that every sample gets a grade. (It's legal CSV, but only as a "salinity"
  that's 31 lines long.)
- Got: "450 samples" of the 480, and REPEAT, with 32 dbar lost. The only fault named is one missing
  salinity, and with `--ignore salinity_2` none is. The 30 samples aren't in the saved grades.

**3. Opposite errors in the twins are reported as seen by both.**

    try 's2 += 0.04; if (t == 165) { s1 += 0.045; s2 -= 0.045 }'

- Right: nothing under "Seen by both sensors, so likely real". At 100 dbar the first pair reads too heavy
  and the second too light, so there are no two samples between which both see an inversion.
- Got: "inversion in both pairs  100 dbar" under that heading. The grades and the decision are right.

### For the owner to decide
These follow from the rules as written, or from a gap that's named, but could hurt.

- **Should a probe that hung still in the soak pass for a stuck sensor catching up?** Each second of equal
  pressures widens the jump that's excused. `try 'if (t >= 40) p += 5'` names a frozen pressure in the
  soak and gives KEEP, with every row of the profile 5 dbar too deep.
  `try 'if (t >= 40 && t < 44) p = 100'` trusts only the false 100, and rejects the whole descent as shifted.
- **Should a lone sensor's glitch just before a step the other way be a blip?** With
  `try 'if (t == 165) t1 += 0.5; if (t > 165) { t1 -= 0.6; t2 -= 0.6 }'` it's a spike. Add
  `--ignore temperature_2` and it's good, with no flag, and the profile has 5.4 for 4.9 at 100 dbar.
  README.md says that a lone sensor that "jumps and comes back" makes a blip, and this one comes back too far.
- **Should the descent's first and last samples be in the profile?** NOTES.md says that they can't be spikes
  or blips, but they're now plotted. `try 'if (t == 275) t1 = -2' --ignore temperature_2` gives -2 for 4.79
  in the bottom row, with no flag.
- **Should a last line with no line ending be trusted?** A file that's cut off in its last cell is read as
  whole, so a salinity of 33.02 that's cut to `33` on the way down is good, and is in the profile.

## 2027-01-08, second review, of 8f45e08
Three more bugs were found, and are numbered on from those above. The code hasn't changed since that
review. This one looked at whether the right sample is blamed, at two faults that meet, and at the
report's lines. Its cases use the same `try`.

**Tried**
- 4,800 simulated casts with swell and a thermocline, at 1, 4 and 24 samples a second, with the flags
  compared against the faults that were put in. That found bugs 4 and 5. Clean casts, one twin's spikes,
  steps with a late twin or a spike just after, dropouts, one frozen sensor, and shifts that end showed no bug.
- The inversions in 300 casts, with many ties at `inversion` and `span`. The marked samples matched a slow model.
- Blank lines, padded cells, a trailing comma, CR line endings, a limit given twice, odd options, input
  from `/dev/stdin`, and a full or closed output. Each was handled, or refused with a clear message.

### Bugs, worst first
**4. In a thermocline, a glitch in both sensors is trusted, and a sound neighbor is called the blip.**
Here the water cools by 0.3 degrees a decibar from 95 to 110 dbar, and both sensors are off by 0.8 at 100.

    cool='t1 = t2 = t1 - 0.3 * (p < 95 ? 0 : p > 110 ? 15 : p - 95)'
    try "$cool; if (t == 165) t1 = t2 = t1 + 0.8"

- Right: a blip at 100 dbar, and nothing else suspect. The readings go 4, 3.7, **4.2**, 3.1, 2.8, so both
  sensors jump by more than `spike`, against the gradient, and are back on it at the next sample.
  NOTES.md says that a brief change that both see is suspect.
- Got: "blip in temperature  99 dbar". The sound 3.7 is left out of the profile, while the false 4.2 is
  good, has no flag, and is in the kept drop's profile in place of 3.4.
- A glitch the other way is trusted too. It's listed as part of a real step, and the blip is put at 101 dbar:

      try "$cool; if (t == 165) t1 = t2 = t1 - 0.8"

- With `--ignore`, an ordinary spike in one sensor is enough. So this goes further than the question above
  about a lone glitch before a step, where no sound sample is blamed.

      try "$cool; if (t == 165) t1 += 0.8" --ignore temperature_2

- At one sample a second, 20 of 100 simulated glitches of 0.8 to 3, in both twins in a thermocline, stayed good.

**5. A single pressure spike toward the surface passes as swell, and sound pressures are called spikes.**
Unlike bug 1, this needs no burst or second spike, and a smooth run follows at once. Here the spike comes
just after six seconds of missing salinity:

    try 'if (t >= 116 && t < 122) s2 = ""; if (t == 122) p = 43'

- Right: one spike, at 122 s, and KEEP with 8 dbar lost, as when the 43 is 900. NOTES.md says that a
  pressure within reach is still a spike if the readings then "jump to a smooth run that fits the earlier
  track better". The run 58, 59, 60, … is exactly on the earlier track, and the 43 is 14 dbar off it.
- Got: REPEAT, with 12 dbar lost. The 43 is a reversal, and the four sound pressures after it are spikes.
- At 24 samples a second, one such reading after a dropout got as many as 104 sound ones called spikes.
- A spike of three samples, which `samples.spike` allows, needs no dropout. Here two of the false pressures
  are a reversal, and the sound one at 168 s is a spike. With `p += 6`, just the three are blamed.

      try 'if (t >= 165 && t < 168) p -= 6'

**6. The report calls a sample good when its grade is suspect.**

    try 'if (t >= 165) s1 = s2 = s1 - 0.5'

- Right: the sample at 165 s isn't shown as good. SPEC.md gives each sample exactly one grade, the worst,
  and the saved grades have this one as suspect, for an inversion.
- Got: "step in salinity  100 dbar  165 s  1 sample  good", though the same report lists 96 to 103 dbar as
  having no trustworthy data. Neither the report nor README.md says that the last word isn't the sample's grade.
- In the same way, this lists a rejected sample at 175 s as "1 sample  suspect". The totals and the decision
  are right in both cases.

      try 'if (t >= 165 && t < 185) s2 += 0.1; if (t == 175) t1 = t2 = t1 + 1'

### For the owner to decide
These follow from the rules as written, but could hurt.

- **Should a thick layer of impossibly light water be trusted?** Only the samples within `span` of its top
  are suspect. In `try 'if (t >= 165 && t < 200) s1 = s2 = s1 - 10'`, both salinities read 23 for 33 over
  35 dbar, as a shared blockage might make them. That's 8 kg/m³ lighter than the water above. The drop is
  kept, the change is "likely real", and 32 of those rows are in the profile.
- **Should a pressure that's briefly stale cost the rest of the cast?** Its return to the truth is taken for
  a shift that never ends, since only exactly equal readings can be catching up. In
  `try 'if (t >= 116 && t < 120) s2 = ""; if (t == 120) p = 50.01'`, one false reading gets the next 359
  samples rejected, and the drop repeated. With 50 for 50.01, it's kept. A stuck sensor that flickers by
  0.001 dbar does the same: `try 'if (t > 165 && t < 173) p = 100 + t % 2 / 1000'`.
- **Should overshooting the soak depth swap the soak for the descent?** In
  `try 'if (t < 22) p = t < 17 ? t : 32 - t; if (t < 30) { s1 = s2 = 32 + t / 30; t1 = t2 = 8 - t / 10 }'`,
  the probe touches 16 dbar before it soaks at 10, and its sensors take 30 s to settle. The unsettled
  readings are trusted, and the soak and the real descent to 15 dbar are one reversal. The drop is kept with
  nothing lost, and the profile has 7.5 degrees for 5 at 5 dbar.
