# Notes

## Open questions
The brief leaves these open. Each says what the program does today.

- **Is a sample lost when only one of its sensors is at fault?** Yes, since a sample has one grade. The report names the sensor, so that a scientist can choose to rely on its twin.
- **Is a brief change that both sensors see a spike?** No. It could be a thin layer or a glitch that they share, so it's suspect, under the name "blip".
- **When is a sample "already rejected"?** The tests run in a fixed order, and each sees only what the earlier ones left. A later rejection doesn't reopen an earlier test: a sample with a temperature spike still shows how deep the probe had been.
- **Is suspect data trustworthy?** No. Only good samples cover a depth.
- **Is depth in metres?** No. It's given as pressure, in decibars, and a decibar is about a metre of seawater.
- **Is the way back up used?** No. The sensors are then in the probe's wake, so those samples are rejected.

## Rules that must always hold
1. Every sample gets exactly one grade, the worst that any test gave it.
2. A sharp, lasting change seen by both sensors is never called a spike.
3. Samples already rejected are never used as evidence against their neighbors.
4. Water that the probe has already stirred is never trusted: a descent sample is deeper than all of the descent before it.
5. Every planned depth range that's left without trustworthy data is listed, and no listed range has any inside it.
6. We're never told to sail on when more of the profile is lost than we allowed, or when none of it is trustworthy.
