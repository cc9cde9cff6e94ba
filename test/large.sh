#!/bin/sh
# Checks a cast to 6,000 dbar and back at 24 samples a second, which is as long as real ones get.
set -eu

# There's a swell, a spike every 20,000 samples, and a salinity sensor that sticks for 50 dbar.
awk 'BEGIN {
  print "time,pressure,temperature_1,temperature_2,salinity_1,salinity_2"
  for (tick = 0; tick < 24 * 12200; tick++) {
    t = tick / 24
    wire = t < 180 ? 10 : t < 190 ? 10 - 0.8 * (t - 180) : t < 6180 ? t - 188 : 12172 - t
    if (wire < 2) wire = 2
    p = wire + (wire > 100 ? 2 : wire / 50) * sin(t * 0.6)
    temperature = 3 - p / 2000 + (tick * 7 % 11) / 10000
    salinity = 32 + p / 1000 + (tick * 5 % 13) / 10000
    first = temperature + (tick % 20000 == 19999 ? 2 : 0)
    second = p > 3000 && p < 3050 ? 35 : salinity
    printf "%.4f,%.3f,%.4f,%.4f,%.4f,%.4f\n", t, p, first, temperature, salinity, second
  }
}' > cast.csv
sed 's/"bottom": 200/"bottom": 5990/' "$(dirname "$0")/../examples/limits.json" > limits.json

code=0
"$PROGRAM" cast.csv --limits limits.json --grades grades.csv > report || code=$?
cat report
[ "$code" = 1 ]
[ "$(wc -l < grades.csv)" = "$(wc -l < cast.csv)" ]
grep -q '^REPEAT THE DROP: 50\.[0-9]* dbar lost' report
grep -q 'spike in temperature_1' report
[ "$(grep -c 'frozen salinity_2 .* rejected' report)" = 1 ]
[ "$(grep -c 'pressure\|diverging\|inversion' report)" = 0 ]

# The profile counts every good sample at its own decibar, and leaves the report as it was.
code=0
"$PROGRAM" cast.csv --limits limits.json --profile profile.csv > again || code=$?
[ "$code" = 1 ]
diff report again
awk -F, '$8 == "good" { counts[int($2 + 0.5)]++ } END { for (p in counts) print p "," counts[p] }' \
  grades.csv | sort -t, -k1,1n > counts
sed 1d profile.csv | cut -d, -f1,6 | diff counts -

# The same cast, with the pressure 6 dbar too deep for the middle four of every twelve samples.
awk -F, -v OFS=, 'NR > 1 && int((NR - 2) % 12 / 4) == 1 { $2 = sprintf("%.3f", $2 + 6) } 1' \
  cast.csv > shifted.csv
code=0
"$PROGRAM" shifted.csv --limits limits.json > report || code=$?
[ "$code" = 1 ]
[ "$(grep -c 'shifted pressure .* 4 samples  *rejected' report)" = 24400 ]
[ "$(grep -c 'pressure' report)" = 24400 ]

# Ignoring the stuck sensor, at the times that the report gave for it, saves the drop.
code=0
"$PROGRAM" cast.csv --limits limits.json > report || code=$?
times=$(awk '$1 == "frozen" { print $7 ":" $9 }' report)
"$PROGRAM" cast.csv --limits limits.json --ignore "salinity_2:$times" --grades grades.csv > report
grep -q '^KEEP THE DROP: 0 dbar lost' report
[ "$(awk '$1 == "salinity_1" { print $(NF - 1) }' report | tr -d ,)" \
  = "$(grep -c ',good,,salinity_2$' grades.csv)" ]

# So does ignoring it throughout, with 6,000 more options that take turns between the temperatures.
options=$(awk 'BEGIN {
  for (t = 0; t < 6000; t++) printf "--ignore temperature_%d:%d:%d.99\n", t % 2 + 1, t, t
}')
"$PROGRAM" cast.csv --limits limits.json --ignore salinity_2 $options --grades grades.csv > report
[ "$(awk '$1 == "salinity_1" { print $(NF - 1) }' report | tr -d ,)" \
  = "$(grep -c ',good,' grades.csv)" ]
[ "$(grep -c 'Seen by both\|frozen\|spike' report)" = 0 ]

# The same cast with a remark in quotes on every line, and then with the last one left open.
sed 's/$/,"ice, 12"" thick"/' cast.csv > quoted.csv
"$PROGRAM" quoted.csv --limits limits.json --ignore salinity_2 --grades grades.csv > report
[ "$(wc -l < grades.csv)" = "$(wc -l < cast.csv)" ]
code=0
sed '$s/"$//' quoted.csv > open.csv
"$PROGRAM" open.csv --limits limits.json 2> message || code=$?
[ "$code" = 2 ]
grep -q "a quote isn't closed, on line 292801\$" message

# Ten minutes of wild pressures. Most are within reach of one side or the other, but none of both.
awk -F, -v OFS=, 'NR > 10000 && NR <= 24400 { $2 = 2000 + NR % 2 * 50 } 1' cast.csv > burst.csv
code=0
"$PROGRAM" burst.csv --limits limits.json > report || code=$?
[ "$code" = 1 ]
grep -q 'spike in pressure .* 14,\{0,1\}400 samples  *rejected' report

# Sensors that give nothing but noise don't stall the search for glitches, even with a wide window.
awk -F, -v OFS=, 'NR > 1 { $3 = $4 = 5 + 10 * rand(); $5 = $6 = 30 + 5 * rand() } 1' cast.csv > noise.csv
sed 's/"spike": 3/"spike": 1000/' limits.json > wide.json
code=0
"$PROGRAM" noise.csv --limits wide.json > report || code=$?
[ "$code" = 1 ]
