# castcheck

castcheck tells a ship's scientists whether to repeat a drop of their probe before they sail on. The probe
records pressure, temperature and salinity as it's lowered, and the record of one drop is called a *cast*.
It has two sensors each for temperature and salinity, which are called *twins*.

The program separates likely sensor faults from the ship's motion and from real layers in the water. It
grades every sample, and lists the depths that are left without trustworthy data. Depths are given as
pressures in decibars (dbar), and one decibar is about a metre.

The first three sections cover everyday use: [checking a cast](#checking-a-cast),
[carrying on with one sensor](#carrying-on-with-one-sensor) and [saving the profile](#saving-the-profile).
The rest describe [the tests](#the-tests), [what they can get wrong](#what-it-can-get-wrong),
[what's proved](#whats-proved-and-whats-tested) and [the rules in detail](#the-rules-in-detail).

## Checking a cast
Build the program, and give it a cast and a file of limits. Run these commands from the project's top folder:

    stet build
    tmp/main examples/cast.csv --limits examples/limits.json

The second command prints this report:

    REPEAT THE DROP: 35.92 dbar lost from 4 to 200 dbar, with 10 allowed
    311 samples: 158 good, 2 suspect, 151 rejected

    Depths without trustworthy data
      59.04 to 62.61 dbar
      87.45 to 104.16 dbar
      138.05 to 148.17 dbar
      168.41 to 173.93 dbar

    Ship and probe motion
      soak          1 to 10.3 dbar         0 to 69 s     70 samples
      descent       2.23 to 205.84 dbar    70 to 290 s   181 samples
      20 reversals  4.87 to 195.6 dbar     75 to 282 s   39 samples
      ascent        166.13 to 202.94 dbar  291 to 310 s  20 samples

    Likely sensor faults
      spike in temperature_1  60.99 dbar           133 s         1 sample    rejected
      spike in pressure       depth unknown        146 s         1 sample    rejected
      frozen salinity_2       89.4 to 103.09 dbar  165 to 178 s  12 samples  rejected
      diverging temperature   140 to 146.55 dbar   220 to 229 s  8 samples   rejected

    Seen by both sensors, so likely real
      step in temperature      35.23 dbar             108 s         1 sample   good
      step in salinity         35.23 dbar             108 s         1 sample   good
      inversion in both pairs  170.36 to 172.31 dbar  253 to 254 s  2 samples  suspect

The first line is the decision. Each sample is **good**, **suspect** or **rejected**, and only good ones are
trustworthy. Even a sound cast has many rejected samples, because only the way down through undisturbed
water counts. That leaves out the *soak*, when the probe hangs near the surface while its sensors settle,
the *reversals*, when swell lifts it, and the way back up.

A finding's line in the report ends with the final grade of the samples that it counts, which is the worst that
any test gave them. Where they differ, it gives each, best first, as in
`good and suspect`.

To save every sample with its phase, grade and flags, as CSV, add `--grades FILE`:

    tmp/main examples/cast.csv --limits examples/limits.json --grades tmp/grades.csv

The exit code is 0 to keep the drop, 1 to repeat it, 2 for input that can't be used, and 3 if output couldn't
be saved.

### The cast's file
A cast is a CSV file with the columns `time` (seconds, always rising), `pressure` (decibars), `temperature_1`,
`temperature_2`, `salinity_1` and `salinity_2`, in any order. Other columns aren't used.

Each sample is one line. A cell may be quoted, as in `"ice, 12"" thick"`, but **a quote must close on the
line where it opens,** in the header and in every column, even an unused or ignored one. Otherwise the
file is refused, with a message that gives that line. The exit code is then 2, and nothing is saved.

### The limits file
Start from a copy of [examples/limits.json](examples/limits.json), since every limit in it is required. Its
values suit the example, which has one sample a second, so set your own.

| Group | What it sets |
|-|-|
| `pressure` | The range of possible readings, and how fast the probe can move |
| `temperature`, `salinity` | The range of possible readings, how large a jump is sharp, how far the twins may differ, and how much a sensor flickers |
| `samples` | How many samples a spike can last, and how many make a freeze or a divergence |
| `soak` | How deep the soak zone goes, and the height and period of the swell |
| `density` | The formula for density, and what counts as heavy water lying over light |
| `coverage` | The depths that you planned to measure, and how much of them you can afford to lose |

Between `coverage.top` and `bottom`, any range of more than `max_spacing` dbar with no good sample is
listed. The drop should be repeated if those add up to more than `max_lost`, or if no sample there
is good.

## Carrying on with one sensor
A fault in one sensor costs the whole sample, but `--ignore` lets you rely on the healthy twin. A fault's line
in the report gives the sensor and its times:

    frozen salinity_2  89.4 to 103.09 dbar  165 to 178 s  12 samples  rejected

To rely on its twin there, run the check again with that name and those times, in seconds:

    tmp/main examples/cast.csv --limits examples/limits.json --ignore salinity_2:165:178

Those depths are then no longer lost, and the report says that they have no second witness:

    Trusted on one sensor alone
      salinity_1  89.4 to 103.09 dbar  165 to 178 s  12 samples

**Ignoring the wrong twin can keep a drop on bad data.** The program can't tell which of two diverging
twins is right, so a line such as `diverging temperature ... 220 to 229 s` names neither. In the example,
adding either `--ignore temperature_1:220:229` or `--ignore temperature_2:220:229` gets the drop kept.
Look at the readings, and at what else you know of the sensors, before you choose.

| Value | The sensor is ignored |
|-|-|
| `salinity_2` | throughout, and its column may be absent |
| `salinity_2:165:178` | from 165 to 178 s, both included |
| `salinity_2:165:` or `salinity_2::178` | from 165 s to the end, or from the start to 178 s |

Any of the four temperature and salinity sensors can be named. The option may be repeated, and one
sensor's times may overlap. Any other value is refused, and so are times that hold no sample, and
options that ignore both twins at any sample. The exit code is then 2, and nothing is saved.

A sample is *lone* in temperature or salinity where one of those twins is ignored. That costs it nothing, and
if it's good it covers its depth. The twin's reading stands in for the ignored one, and
[some tests change](#lone-samples). A step or an inversion that may rest on a stand-in is called *unconfirmed*,
and is listed under "Could be the sensors or the water".

Each line under "Trusted on one sensor alone" is a stretch of good samples that rest on the named sensor, and
only a good sample that doesn't rest on it ends the stretch. The saved grades get a last column, `ignored`,
which names each sample's ignored sensors. Their readings are saved like any others, and an absent column
is blank.

## Saving the profile
`--profile FILE` saves a table to plot against depth, as CSV, whether the drop is kept or repeated:

    tmp/main examples/cast.csv --limits examples/limits.json --profile tmp/profile.csv

It begins:

    pressure,temperature_1,temperature_2,salinity_1,salinity_2,samples
    2,-1.7024,-1.6963,31.1953,31.1967,1
    3,-1.7013,-1.7009,31.2014,31.1954,1
    4,-1.7045,-1.6988,31.2006,31.1951,1
    5,-1.6979,-1.6956,31.2011,31.1943,2

Each good sample belongs to the nearest whole decibar, or to the deeper one in a tie. There's a row for
each decibar that has one, shallowest first, inside the planned range or not, and nothing is filled in
between. It gives each sensor's mean, rounded to four places with halves away from zero, and the number
of samples. With no good sample, there's only the header.

With `--ignore`, a sensor's mean leaves out the samples where it's ignored, and is blank if that's all
of them. So it can rest on fewer samples than the row counts, and differ from an average of the saved
grades, which keep the ignored readings.

An existing file is replaced. But if FILE is one of the inputs, or the same file as `--grades`, the exit
code is 2, and if it can't be saved, it's 3. There's then no report, though the grades are still saved.
If the grades are refused or can't be saved, the profile isn't saved either.

## The tests
The tests run in this order, and none sees a sample that an earlier one rejected. The names in `code` are
from the limits file.

| Test | It finds | Grade |
|-|-|-|
| Range | A cell with no number, or a reading outside `min` to `max` | rejected |
| Shifts | A **shifted pressure**: it jumps and stays off, as [below](#shifted-pressures) | rejected |
| Pressure | A **spike** that the probe couldn't reach, or come back from, at `max_speed` dbar a second, as [below](#pressure-spikes) | rejected |
| | A **frozen** reading: the same for `samples.frozen` samples, though the probe was moving, as [below](#frozen-pressures) | rejected |
| Motion | The **soak**: all before the top of the run down that first passes `soak.max_pressure`. A rise of up to `swell_height` dbar, or a delay of up to `swell_period` seconds, is part of that run | rejected |
| | The **descent**: each sample that's deeper than all the others since the soak | good |
| | A **pause** at the deepest point so far, a **reversal** above it, and the **ascent** after the bottom | rejected |
| Spikes | A **spike**: one sensor jumps by more than `spike`, without its twin, and within `samples.spike` samples there's one where both are at least halfway back | rejected |
| | A **blip**: both jump and come back, even if one is late, so it may be a thin layer. In a gradient they come back to its line, as [below](#glitches-in-a-gradient) | suspect |
| Freezes | A **frozen** sensor: the same for `samples.frozen` samples, while its twin varies by more than `noise`, unless up to `samples.spike` samples, anywhere in the run, can be set aside so that the rest are most of it, vary by no more than `noise`, and agree within `difference` | rejected |
| | A **flat** pair: both are unchanged for that long | suspect |
| Twins | **Diverging**: they're more than `difference` apart for `samples.diverging` samples | rejected |
| | **Mismatched**: the same, for fewer | suspect |
| Layers | A **step**: both sensors change by more than `spike`, and stay changed | good |
| Density | An **inversion**: water that's heavier by more than `density.inversion` kg/m³ than the next sample, or any within `span` dbar below. Both samples are marked | suspect |

Density is a constant + `per_degree` × temperature + `per_salinity` × salinity, for each pair of
sensors. The constant cancels, so it isn't asked for.

## What it can get wrong
The readings can't always settle what happened, and these are the known ways in which the program is misled.
It has only been tried on simulated casts, and never on a real instrument's.

**The file**
- A file that's cut off in its last cell is read as whole. So a salinity of 33.02 that's cut to `33` can be
  good, and be in the profile.

**The soak and the descent**
- Overshooting the soak zone gets the first lowering trusted as descent, though the sensors haven't settled.
  The soak, and the real descent as far as that depth, are then taken for a reversal.
- The first lowering is also trusted if the probe goes straight down from its soak, and either sank steadily
  all through the soak or had all its samples there rejected.
- If the deepest samples were all rejected for range or pressure, the first usable one on the way up can pass
  as descent.

**Shifted pressures**
- A shift that's small, or hidden by heavy swell, can be missed.
- If only one of a shift's ends is seen, the rest of the cast is lost.
- After exactly equal pressures in the soak, a shift can pass as a stuck sensor catching up, and the drop can
  be kept on false depths. If that shift ends, the return to the truth can be taken for a shift instead.
- A stale or flickering pressure can get the rest of the cast rejected as shifted, since only a sensor whose
  readings were exactly equal can be catching up.

**Pressure spikes and freezes**
- A false pressure that's within reach of both sides of its burst can be trusted, and so can one in a burst
  that no smooth run follows. If the run after a burst is itself false, sound readings before it can be
  called spikes.
- After a long dropout, or where the winch changes speed, the earlier track is a poor guide. A false
  pressure can then still pass as swell, and get sound ones called spikes. One that's near the last
  trusted pressure can be taken for a pause, or the return from it for a shift.
- If a spike comes within `samples.spike` samples of a stuck sensor's catching up, the freeze may be called a
  pause, and up to that many sound readings spikes. That can tip a drop over `max_lost`.

**Temperature and salinity**
- A glitch that's too small to turn a gradient back by more than `spike` stays good. A real layer that
  does turn it back, and is thin enough, is a blip.
- Within a few samples of a gradient's end, or of a step, a glitch or part of one can be missed, and
  sound samples next to it can be called blips.
- A glitch in both twins at the first or last sample of the descent can't be told from a layer, so it stays
  good unless it makes an inversion. After a false first sample, a step is reported.
- More than `samples.spike` glitches in one sensor can get its steady twin called frozen.

**Density**
- Opposite errors in the twins can be listed as an inversion in both pairs, and so as likely real. The samples
  are suspect either way.
- A thick layer of water that's too light is suspect only near its top, within `span`. The rest of it is
  trusted, even if it comes from a fault that both twins share, such as a blockage.

**With `--ignore`**
- Ignoring the wrong one of two diverging twins can keep a drop on bad data.
- A lone sensor's glitch can stay good and reach the profile if it's just before a step the other way, or at
  either end of the descent.

## What's proved and what's tested
Stet's compiler proves the statements below, down to "Only tested", for every cast and all limits. The proofs
begin once the files and the options have been read, and cover the runs that finish.

**Grades**
- Every sample that was read is graded once, with its readings unchanged. Its findings are exactly those
  that the tests made for it, and its grade is the worst of them.
- Each test is given just the samples that no earlier test rejected, in order, and Layers and Density
  just those that are still good. So a rejected sample is never blamed by a later test.
- A sample that's flagged as a shifted pressure is rejected, and has no phase and no other flag.
- A good sample has every reading that isn't ignored, each from `min` to `max`, and its twins are within
  `difference` unless one of them is ignored.
- Every good sample is in the descent, and each sample of the descent is deeper than every earlier
  one that has a known phase other than soak. So the good samples only get deeper.

**Single tests.** These rules count only the samples that the test is given, and a twin's reading stands
in for an ignored one.
- A change in temperature or salinity is never called a spike if the twin saw at least half of it at
  once, or if one twin or the other keeps over half of it for `samples.spike` more samples. The change
  is measured from the latest sample that the spike test didn't mark.
- Nor is a reading a spike if one twin or the other stays within `spike` of it until both are, or for
  `samples.spike` more samples. But one that's over before the twin has moved can be (see NOTES.md).
- Where both twins hold a level for three samples, but for one reading in the middle that's over four
  times `spike` away, that reading is a spike, unless the spike test marked the sample before it.
  If one of the next `samples.spike` samples is lone in that quantity, it's a blip instead.
- If a lasting jump leaves a sample that isn't called shifted, and no stuck sensor is catching up, every
  sample from its landing is called shifted, until a lasting jump goes the other way and lands within
  reach of that sample.
- A sample is only called shifted if it follows a lasting jump that hasn't been undone in that way, or is
  in a false opening. So in a cast with no lasting jump, the later tests get all the samples that Range left.
- The pressure test rejects no sample twice, and none by comparing it with a spike that it has already
  found. Such a spike can still show that the readings next to it are in a burst, and not a smooth run.
- Each pressure that isn't called a spike is within reach of the previous such reading, counting from
  when the sensor began giving that reading. That doesn't make it true: a false pressure that's within
  reach can be trusted, and get the sound ones after it called spikes.
- In a burst after the first smooth run, such a reading is also within reach of the next smooth run,
  provided that the previous such reading is, and that the two differ.
- A sample after the soak is in the descent just if it's deeper than every earlier one since the soak.
  None deeper than `soak.max_pressure` is called soak.
- A jump is never called a spike if any of the next `samples.spike` samples is lone in that quantity.
- A step is never left as confirmed if its sample, the one before, or any of the next `samples.spike` is
  lone in that quantity. An inversion is unconfirmed just if there's a lone sample at it, next to it, or
  within `span`.

**Ignored sensors**
- A sensor is ignored at just the samples that an option's times hold, so with no option none is. Options
  that are well formed are refused just if one holds no sample, or they ignore both twins at a sample.
- Whatever the ignored sensors read, every sample gets the same findings and the same grade.
- A sensor's counts for "Trusted on one sensor alone" add up to the number of good samples that rest on it.

**The decision**
- No listed range has a good sample inside it, and every planned range wider than `max_spacing` that
  has none is within a listed one. The listed ranges are in order, don't overlap, lie within the plan,
  and are each wider than `max_spacing`.
- The drop is kept just if the listed ranges total no more than `max_lost`, and some sample in the
  planned range is good.
- The report and the saved grades are made from those same grades and that verdict. The report begins
  with KEEP just if the drop is kept, and a check exits with 0 only then.

**The profile.** These rules cover how it's worked out. Writing it to the file is only tested.
- Every good sample is counted in exactly one row, that of its nearest decibar, or the deeper in a tie.
  No row has a suspect or rejected sample, or is empty, and the rows only get deeper.
- A sensor's mean is the exact mean over the row's samples where it isn't ignored, rounded once to four
  places, halves away from zero. It has none just if it's ignored at all of them.
- The profile is made from the same grades as the report, the saved grades and the decision.

**Only tested.** Nothing in this list is proved.
- Other spikes, and blips, freezes, steps and inversions, are found, and sound water is otherwise left
  good. That includes which readings are blamed in a gradient.
- A pressure spike is blamed on the false reading. One that the probe couldn't come back from is found if
  it's outside a burst or repeats the reading before. A frozen pressure has lasted long enough.
- An inversion is put down to one pair or to both.
- Neither catching up nor the jump that ends a shift begins a shift, and a false opening is rejected in
  place of the descent.
- The right samples of a twin are set aside in the test for a freeze. This and the whole rule for shifts are
  compared with slow models.
- A lone sensor's blips and flat readings are found, and runs carry on across lone samples.
- The stretches on one sensor end in the right places, have the right depths and times, and are in order.
- An ignored reading changes nothing in the text of the report or the profile, and only its own cell in the
  saved grades.
- The profile's file has every row, with each mean in its own column, and never replaces an input or the
  grades. Asking for it leaves the text of the report and the saved grades as they were.
- There's no report if the profile can't be saved. The proof only shows that the step which saves it comes
  first, and gave no error.
- Each fault makes a sample suspect or rejected as the table of tests says, and the soak ends where it says.
- Every line of an accepted file, but for the header and empty ones, is read as a sample.
- The files and the options are read correctly. The saved grades and the rest of the report are written
  correctly, including the lists of ranges and stretches, and each finding's heading and grades.
- No input crashes the program. Overflow and indexes are checked as it runs.

The tests include simulated casts with swell and random faults, and a cast of 292,800 samples, which
takes about 0.2 s and 80 MB.

## The rules in detail

### Shifted pressures
The readings can't always settle which depth is true, so one rule decides. A pressure is *within
reach* of another if the probe could get there in the time between them, at `max_speed`.

- The samples are split into runs wherever a pressure is out of reach of the one before it. Runs of
  `samples.spike` samples or fewer are passed over, and the others are *long*.
- The change from one long run to the next is a *lasting jump* if it's out of reach, larger than
  `max_spacing`, and over three times the unevenness. That's the greatest minus the least signed step,
  among the `samples.spike` steps on each side.
- A lasting jump begins a *shift* where it lands, unless one is under way, or a stuck sensor is catching
  up: it lands within reach of the first of the equal pressures just before it in the long runs.
- The shift ends just before the landing of the next lasting jump that goes the other way, and lands
  within reach of the sample that the first jump left. That jump begins no shift. Without one, the
  shift lasts to the end of the file. All of it is rejected, short runs included.
- There's one exception, for a *false opening*. If a shift would last to the end of the file, lands at
  or shallower than `soak.max_pressure`, and all the long runs before it lie wholly deeper than that,
  every sample before its landing is rejected instead. The search for shifts goes on from there. A cast
  needn't begin in the soak zone.

### Pressure spikes
A *smooth run* is `samples.spike` steps in a row that are each within reach. Before the first one, pressures
are judged backward, and one that's out of reach of the next trusted one is an *opening spike*. From there on,
a pressure is a spike under any of these four rules:

- It's **out of reach** of the last trusted pressure, and isn't a stuck sensor's catching up.
- It's a **burst spike**: it lies in a burst, and is out of reach of the start of the next smooth run. So a
  reading there is trusted only if it's within reach of both sides. A *burst* is whatever lies between two
  smooth runs, however long. The last `samples.spike` readings before it are judged in the same way, since
  one may be the first false one, unless they only repeat the last trusted pressure.
- It's **off track**: it's among up to `samples.spike` readings that end in a jump to a smooth run, and is
  farther from the earlier track than that run is, whether too deep or too shallow. The track carries on
  from the last trusted pressure at the probe's mean speed before it, over at least as long as it then takes
  to reach the run, if the record allows. A reading that's not right at the jump must be off both the track
  and the run by over half of that jump.
- It's a **detour**: it's among such readings, and the probe would have had to move faster to get to it than
  to the run. If it's not right at the jump, it must be farther than the run from the last trusted pressure,
  and more than one step's reach from that pressure. This rule is there because swell can mislead the track.

The last three are needed because time brings false readings within reach. A run only shows a burst spike, or
a reading that's off track, if it begins within reach of the last trusted pressure. For a burst, that counts
from when the sensor began giving that reading.

### Frozen pressures
A pressure that's the same for `samples.frozen` samples may only be a pause. It's frozen if either of these
rules shows that the probe was moving:

- The sensor is then **catching up**: it jumps to a smooth run that's out of reach of the last of the equal
  pressures, but within reach of the first.
- It's **stuck for good**: it stays the same to the end of the file, below the soak zone, and at some time
  while it's stuck, both twins of temperature or salinity have changed by more than `spike`.

### Glitches in a gradient
In a thermocline the readings never come back to their old level, and a glitch makes its neighbors stand
out too. So where they turn back, **the false ones are those without which the gradient is straightest.**
That goes for temperature and salinity, rising or falling. Up to `samples.spike` readings in a row from
one sensor may be a glitch if:

- They begin with a jump of more than `spike`, and that jump, or one that ends them, is against the
  gradient. A gradient is shown by two of the four steps beside them, each larger than `noise`, and at
  least half as steep as the straight line between the readings on either side. That line itself mustn't
  go against it by more than `spike`.
- Each is more than `spike` off that line. So is the first from the line of the step before, and the last
  from that of the step after. Their jumps change direction no more than three times.

Of rivals that overlap or touch, the one that leaves the least change of slope is taken. A sample is a blip
if it's in a glitch in each sensor that's in use, and isn't a spike. The samples that lead up to a glitch
haven't "come back" to it, unless the gradient is at least as straight without them instead.

### Lone samples
Where a twin is ignored, the tests change as follows. These rules count among the samples that each test is given.

| Test | With lone samples |
|-|-|
| Range | The ignored sensor is skipped |
| Spikes | A lone sensor that jumps and comes back makes a **blip**. What would be a spike is a blip too, if any of the next `samples.spike` samples is lone in that quantity |
| Freezes, Twins | They pass over the samples that are lone in that quantity, so runs carry on across them. But a lone sample is **flat** if it's among `samples.frozen` or more equal readings in a row from its sensor, counted wherever that sensor isn't ignored |
| Layers | A step is an **unconfirmed step** if its sample, the one before, or any of the next `samples.spike` is lone in that quantity. It stays good |
| Density | Any inversion is an **unconfirmed inversion** if its sample, the one before or after, or any within `span` above or below is lone in either quantity. It stays suspect |
