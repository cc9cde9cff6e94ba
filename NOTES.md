# Notes

## Open questions
- **Which readings belong to a burst of false pressures?** The owner hasn't said where one begins, and its first reading may be within reach, as after a dropout. So the last `samples.spike` readings before the first jump count too, except for a stuck sensor's repeats. That can cost as many sound readings, but only if the smooth run after the burst is false.

## Rules that must always hold
1. Every sample in a file that's accepted gets exactly one grade, the worst that any test gave it, and the report never shows it with another.
2. A sharp, lasting change seen by both sensors is never called a spike.
3. Samples already rejected are never used as evidence against their neighbors. That includes every sample in a shift, which is rejected before any later test sees it.
4. Water that the probe has already stirred is never trusted: a descent sample is deeper than all of the descent before it.
5. Every planned depth range that's left without trustworthy data is listed, and no listed range has any inside it. No depth is counted as lost twice, or outside the plan.
6. We're never told to sail on when more of the profile is lost than we allowed, or when none of it is trustworthy.
7. An ignored reading has no say: whatever it reads, nothing changes but its own cell in the saved grades.
8. One sensor is never passed off as two: every good lone sample is counted under "Trusted on one sensor alone", and nothing that rests on a stand-in is reported as seen by both sensors.
9. Every good sample is counted in exactly one row of the profile, and no suspect or rejected sample is in any mean.
10. Saving the profile changes nothing in the report, the saved grades or the decision.

## Other rules

### Files and options
- Numbers in a cast are rounded to six places. A reading that isn't a number, or is beyond ±10¹², is missing, and is left blank in the saved grades.
- A bad or repeated time, a row with the wrong number of cells, a stray quote (even in an ignored cell), two columns of the same name (even unused or ignored ones), or a cast with no samples refuses the whole file. A byte that isn't UTF-8 spoils only its own cell.
- A line ends with LF or CR LF. An open quote is reported ahead of a bad time, column or row that comes before it.
- Column names may be in any case. Limits with an unknown name, or whose soak zone reaches the planned bottom, are refused.
- In `--ignore`, a sensor's name is in lower case, and a time is read and rounded like the cast's, but may have no spaces around it. Twins' times may overlap where there's no sample. A sample counts here even if it's later rejected.
- `--ignore SENSOR::` means the same as `--ignore SENSOR`. If any time is given, the sensor's column is needed, even if the times take in the whole cast.
- `--grades` replaces an existing file, unless it's one of the inputs.
- The grades are saved before the profile. If that fails, the run ends with the grades' exit code, and the message adds that the profile wasn't saved.
- `--profile` is the same file as an input or as `--grades` under any spelling or link, even if the grades' file is new.
- In the profile, a tie goes to the deeper decibar above the surface too, so -0.5 dbar belongs to 0. A mean that rounds to zero is written as 0, with no sign.

### All the tests
- A value that's exactly on a limit passes. A run of exactly `samples.frozen` or `samples.diverging` samples is long enough to be flagged.
- Runs and neighbors are counted among the samples that are left, so a freeze carries on across a reversal.
- A later rejection doesn't reopen an earlier test, so a sample with a temperature spike still shows how deep the probe had been. The pressure and spike tests go through the cast in order, and may look ahead at a sample that they reject afterward.
- A sample that's rejected by the range, shift or pressure test has the phase "unknown". So readings taken in air may be listed as out of range, though they cost no depth.

### Shifts
- All the runs and lasting jumps are found before anything is rejected. So a long run in the soak zone rules out a later false opening, even if that run is in a shift.
- A stuck sensor's catching up can end a shift. It doesn't show a false opening, so an opening that holds still until the soak zone is within reach is left to the pressure test.
- A sample that the range test rejected is never called shifted. In the report it splits a shift into two lines, and is listed at the pressure that it read, if that's in range.

### Pressure spikes and freezes
- If a cast has no smooth run, its pressure is judged forward and backward from its longest run, or the first of several.
- A stand-in counts as a twin in showing that a pressure is stuck for good, so a lone sensor's change is enough.
- A pressure that sticks for good in the soak zone isn't frozen, since the probe may be on deck. The cast is all soak and is to be repeated, but no fault is named.
- A pressure that repeats the last trusted one is never blamed for being off the earlier track. That track goes back no further than the first smooth run, or a stuck sensor's catching up.
- A pressure spike that's been rejected still breaks a smooth run, and so puts its neighbors in a burst. They're compared only with the last trusted pressure and the next smooth run.
- In a burst, a pressure that repeats the last trusted one, and is out of reach of the run that follows, is frozen and not a spike if there are `samples.frozen` such readings in all. Either way it's rejected.

### Motion
- A short or missing soak isn't a fault. A cast that never leaves the soak zone is all soak.
- A file holds one drop. If the probe goes down twice, only water deeper than the first drop counts as descent.

### Temperature and salinity
- Outside the descent, they're tested only for range.
- Both sensors have seen a change if the later one follows within `samples.spike` samples. But a sensor that's halfway back before its twin has moved has spiked, even if both change just afterward.
- A jump isn't a spike if the twin then stays nearer to the new reading than to the old. So a jump toward a twin that's far off, or one just before a step in the same direction, may only be a mismatch.
- Where the twin follows a jump, one sensor's swing past the old level doesn't count as coming back.
- The first and last samples of the descent can't be spikes or blips. One twin's jump there is a mismatch.
- A gradient is measured against pressure, and not time. If one sample of a wide glitch in a gradient is rejected as a spike, even in the other quantity, the rest are blips only if they're a glitch without it.
- Whether a lone sensor jumped and came back is judged by its own readings, even if its twin isn't ignored at the samples around it and reads something else there.
- A twin's samples that are set aside in the test for a freeze are still seen by the Twins test.
- A lone sample that's good splits a freeze or a divergence into two lines of the report, though the run carries on across it.
- Steps and inversions are looked for only among samples that are still good. A step isn't reported across a gap wider than `max_spacing`.
