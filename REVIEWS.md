# Reviews

## 2027-01-08, of 2f63a7e
Three bugs were found, none of them in `--profile` itself.

**Tried, and found sound**
- The profiles of 1,500 simulated casts with swell, layers and lagging twins, a third of them with
  `--ignore`. All 134,361 rows matched a calculation from the saved grades in exact fractions.
- Saving through hard, symbolic and dangling links, pipes and other spellings of the inputs and the
  grades, and checking the saved grades as a cast.
- Odd numbers, a byte order mark, CRLF, a file that's doubled or cut short, and odd or extreme limits.
- Casts of 300,000 samples, with noise in every cell, wide windows or 2,000 options. The slowest took 2.1 s.

The cases below use this function, from the project's top. It makes a sound cast of one sample a second,
which soaks at 10 dbar until 59 s, rises to 2, goes down to 210 by 275 s, and comes back. Its first argument
adds the fault. `try ''` gives KEEP, with nothing lost.

    try() {
      awk 'BEGIN { OFS = ","; print "time,pressure,temperature_1,temperature_2,salinity_1,salinity_2"
        for (t = 0; t < 480; t++) {
          p = t < 60 ? 10 : t < 67 ? 69 - t : t < 275 ? t - 65 : 485 - t
          t1 = t2 = 5 - p / 1000; s1 = s2 = 33 + p / 1000
          '"$1"'
          print t, p, t1, t2, s1, s2
        } }' > tmp/cast.csv
      shift
      tmp/main tmp/cast.csv --limits examples/limits.json \
        --grades tmp/grades.csv --profile tmp/profile.csv "$@"
    }

### Bugs, worst first
**1. One false pressure in a burst is trusted, and the sound ones after it are called spikes.**

    try 'split("900 300 700 25 800 400", f); if (t >= 20 && t < 26) p = f[t - 19]'

- Right: six spikes, and KEEP, as when the 25 is 500. README.md calls a pressure a spike if the probe
  couldn't reach it "or come back from" it. From 25 dbar at 23 s to 10 at 26 s is over `max_speed`.
- Got: REPEAT, with 21 dbar lost. The 25 is good and ends the soak, the sound 10 at 26 s is a spike, and
  the real descent to 24 dbar is a reversal. The profile's row for 25 dbar holds the water from 10.
- It can also put false data in a kept drop. This burst on the way up gives KEEP, and a row for 225 dbar,
  though the probe only reached 210:

      try 'split("900 300 700 500 800 225 600 400", f); if (t >= 281 && t < 289) p = f[t - 280]'

- After a dropout, two spikes are enough. Here the 85 is good, four sound pressures are spikes, and 35 dbar
  are lost. Without the 900, the 85 is rejected.

      try 'if (t >= 116 && t < 124) s2 = ""; if (t == 124) p = 85; if (t == 126) p = 900'

- At 24 samples a second, 5 s of random pressures from 0 to 6,000 in the soak got 10 of 50 sound drops
  repeated, and 10 s got 22.

**2. Two stray quotes make the samples between them vanish.**

    try 'if (t == 116 || t == 146) s2 = "\""'

- Right: exit 2, as with one such quote. NOTES.md says that a stray quote refuses the file, even in an
  ignored cell, and SPEC.md that every sample gets a grade. (It's legal CSV, but only as a "salinity"
  that's 31 lines long.)
- Got: "450 samples" of the 480, and REPEAT, with 32 dbar lost. The only fault named is one missing
  salinity, and with `--ignore salinity_2` none is. The 30 samples aren't in the saved grades.

**3. Opposite errors in the twins are reported as seen by both.**

    try 's2 += 0.04; if (t == 165) { s1 += 0.045; s2 -= 0.045 }'

- Right: nothing under "Seen by both sensors, so likely real". At 100 dbar the first pair reads too heavy
  and the second too light, so there are no two samples between which both see an inversion.
- Got: "inversion in both pairs  100 dbar" under that heading. The grades and the decision are right.

### For the owner to decide
These follow from the rules as written, or from a gap that's named, but could hurt.

- **Should a probe that hung still in the soak pass for a stuck sensor catching up?** Each second of equal
  pressures widens the jump that's excused. `try 'if (t >= 40) p += 5'` names a frozen pressure in the
  soak and gives KEEP, with every row of the profile 5 dbar too deep.
  `try 'if (t >= 40 && t < 44) p = 100'` trusts only the false 100, and rejects the whole descent as shifted.
- **Should a lone sensor's glitch just before a step the other way be a blip?** With
  `try 'if (t == 165) t1 += 0.5; if (t > 165) { t1 -= 0.6; t2 -= 0.6 }'` it's a spike. Add
  `--ignore temperature_2` and it's good, with no flag, and the profile has 5.4 for 4.9 at 100 dbar.
  README.md says that a lone sensor that "jumps and comes back" makes a blip, and this one comes back too far.
- **Should the descent's first and last samples be in the profile?** NOTES.md says that they can't be spikes
  or blips, but they're now plotted. `try 'if (t == 275) t1 = -2' --ignore temperature_2` gives -2 for 4.79
  in the bottom row, with no flag.
- **Should a last line with no line ending be trusted?** A file that's cut off in its last cell is read as
  whole, so a salinity of 33.02 that's cut to `33` on the way down is good, and is in the profile.
