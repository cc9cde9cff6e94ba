# Notes

## Open questions
- **Which readings belong to a burst of false pressures?** The ticket doesn't say where one begins, and its first reading may be within reach, as after a dropout. So the last `samples.spike` readings before the first jump count too, except for a stuck sensor's repeats. That can cost as many sound readings, but only if the smooth run after the burst is false.

## Rules that must always hold
1. Every sample in a file that's accepted gets exactly one grade, the worst that any test gave it, and the report never shows it with another.
2. A sharp, lasting change seen by both sensors is never called a spike.
3. Samples already rejected are never used as evidence against their neighbors.
4. Water that the probe has already stirred is never trusted: a descent sample is deeper than all of the descent before it.
5. Every planned depth range that's left without trustworthy data is listed, and no listed range has any inside it. No depth is counted as lost twice, or outside the plan.
6. We're never told to sail on when more of the profile is lost than we allowed, or when none of it is trustworthy.
7. Every sample in a shift is rejected, and no later test uses it as evidence.
8. A cast with no lasting jump gets the same pressure findings and phases as it would without the test for shifts.
9. An ignored reading has no say: whatever it reads, nothing changes but its own cell in the saved grades.
10. One sensor is never passed off as two: every good lone sample is counted under "Trusted on one sensor alone", and nothing that rests on a stand-in is reported as seen by both sensors.
11. Without `--ignore`, no sample is lone, and none of the rules for lone samples changes an answer.
12. Every good sample is counted in exactly one row of the profile, and no suspect or rejected sample is in any mean.
13. Saving the profile changes nothing in the report, the saved grades or the decision.

## Other rules
- Numbers in a cast are rounded to six places. A reading that isn't a number, or is beyond ±10¹², is missing, and is left blank in the saved grades.
- A bad or repeated time, a row with the wrong number of cells, a stray quote, two columns of the same name (even unused or ignored ones), or a cast with no samples refuses the whole file. A byte that isn't UTF-8 spoils only its own cell.
- A line ends with LF or CR LF. An open quote is reported ahead of a bad time, column or row that comes before it.
- Column names may be in any case. Limits with an unknown name, or whose soak zone reaches the planned bottom, are refused.
- In `--ignore`, a sensor's name is in lower case, and a time is read and rounded like the cast's, but may have no spaces around it. Twins' times may overlap where there's no sample. A sample counts here even if it's later rejected.
- A value that's exactly on a limit passes. A run of exactly `samples.frozen` or `samples.diverging` samples is long enough to be flagged.
- Runs and neighbors are counted among the samples that are left, so a freeze carries on across a reversal.
- A sample that's rejected by the range, shift or pressure test has the phase "unknown". So readings taken in air may be listed as out of range, though they cost no depth.
- A twin's samples that are set aside in the test for a freeze are still seen by the Twins test.
- Temperature and salinity are tested only for range outside the descent.
- A jump isn't a spike if the twin then stays nearer to the new reading than to the old. So a jump toward a twin that's far off, or one just before a step in the same direction, may only be a mismatch.
- Where the twin follows a jump, one sensor's swing past the old level doesn't count as coming back.
- The first and last samples of the descent can't be spikes or blips. One twin's jump there is a mismatch, but a lone sensor's stays good unless it makes an inversion.
- A gradient is measured against pressure, and not time. If one sample of a wide glitch in a gradient is rejected as a spike, even in the other quantity, the rest are blips only if they're a glitch without it.
- Whether a lone sensor jumped and came back is judged by its own readings, even if its twin isn't ignored at the samples around it and reads something else there.
- A lone sample that's good splits a freeze or a divergence into two lines of the report, though the run carries on across it.
- Steps and inversions are looked for only among samples that are still good. A step isn't reported across a gap wider than `max_spacing`.
- Pressure is called frozen if it then jumps to catch up, or if it stays stuck to the end of the file, below the soak zone, and at any time in that run both twins have changed by more than `spike`. Otherwise it's a pause. A stand-in counts as a twin here, so a lone sensor can show the change.
- A pressure that repeats the last trusted one is never blamed for being off the earlier track. That track goes back no further than the first smooth run, or a stuck sensor's catching up. Before the first smooth run, only reach counts.
- A pressure spike that's been rejected still breaks a smooth run, and so puts its neighbors in a burst. They're compared only with the last trusted pressure and the next smooth run.
- In a burst, a pressure that repeats the last trusted one, and is out of reach of the run that follows, is frozen and not a spike if there are `samples.frozen` such readings in all. Either way it's rejected.
- Pressure is judged forward and backward from the first smooth run, which is `samples.spike` steps in a row within `max_speed`. If a cast has none, it's judged from its longest run, or the first of several.
- A cast that never leaves the soak zone is all soak.
- A file holds one drop. If the probe goes down twice, only water deeper than the first drop counts as descent.
- `--grades` replaces an existing file, unless it's one of the inputs.
- `--profile` is the same file as an input or as `--grades` under any spelling or link, even if the grades' file is new.
- In the profile, a tie goes to the deeper decibar above the surface too, so -0.5 dbar belongs to 0. A mean that rounds to zero is written as 0, with no sign.

### Decided by the owner
- **Is a pressure that sticks for good in the soak zone frozen?** No, since the probe may be on deck. The cast is all soak and is to be repeated, but no fault is named.
- **Is a freeze still named if a spike comes just as it catches up?** Not always. If the spike is within `samples.spike` samples, the freeze may be called a pause, and up to that many sound readings spikes. That can tip a drop over `max_lost`.
- **Can the first or last sample of the descent be a glitch in both sensors?** It can't be told from a layer, so it stays good unless it makes an inversion. After a false first sample, a step is reported.
- **Must there be a soak?** No, and a short or missing one isn't a fault. Nor is one recognized if the probe goes straight down from it, and either sank steadily all through it or had all its samples rejected. The first lowering is then trusted as descent.
- **Is a sample lost when only one of its sensors is at fault?** Yes, since a sample has one grade, unless that sensor is ignored there. The report names the sensor, so that a scientist can choose to rely on its twin with `--ignore`.
- **Is a brief change that both sensors see a spike?** No. It could be a thin layer or a glitch that they share, so it's suspect, under the name "blip".
- **Have both sensors seen a change if one of them is late?** Yes, if it follows within `samples.spike` samples. But a sensor that's halfway back before its twin has moved has spiked, even if both change just afterward. The same readings could come from a layer's edge and a glitch, and nothing tells the two apart.
- **When is a sample "already rejected"?** The tests run in a fixed order, and each sees only what the earlier ones left. A later rejection doesn't reopen an earlier test: a sample with a temperature spike still shows how deep the probe had been. The pressure and spike tests go through the cast in order, and may look ahead at a sample that they reject afterward.
- **Is suspect data trustworthy?** No. Only good samples cover a depth.
- **Is depth in metres?** No. It's given as pressure, in decibars, and a decibar is about a metre of seawater.
- **Is the way back up used?** No. The sensors are then in the probe's wake, so those samples are rejected. But if the deepest samples were all rejected for range or pressure, the first usable one on the way up can pass as descent.
- **Do these three consequences of the rule for shifts stand?** Yes.
  - The test for shifts finds all the runs and lasting jumps before it rejects anything. So a long run in the soak zone rules out a later false opening, even if that run is in a shift.
  - A stuck sensor's catching up begins no shift, but it can end one. Nor does it show a false opening, so an opening that holds still until the soak zone is within reach is left to the pressure test.
  - A sample that the range test rejected is never called shifted. In the report it splits a shift into two lines, and is listed at the pressure that it read, if that's in range.
- **May a sensor's column be absent if it's ignored by times that take in the whole cast?** Only for `SENSOR` and `SENSOR::`, which mean the same. With any time given, the column is needed.
- **Is a stray quote in an ignored cell a reading, and so without a say?** It's taken as damage to the file, which is still refused, since the cells after it are then in doubt.
- **What does the profile give for a sensor that's ignored?** Its mean over just the row's samples where it isn't ignored, or a blank if there are none. The count is still of all the row's samples. The ticket asks for the mean of each column of the saved grades, but those hold ignored readings, so that would break rule 9. The twin's reading in its place would break rule 10.
- **Are the grades still saved when the profile is refused or can't be saved?** Yes, by rule 13. They're saved first. If that fails, the run ends with the grades' exit code, and the message adds that the profile wasn't saved.
