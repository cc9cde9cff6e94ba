REPEAT THE DROP: 35.92 dbar lost from 4 to 200 dbar, with 10 allowed
311 samples: 158 good, 2 suspect, 151 rejected

Depths without trustworthy data
  59.04 to 62.61 dbar
  87.45 to 104.16 dbar
  138.05 to 148.17 dbar
  168.41 to 173.93 dbar

Ship and probe motion
  soak          1 to 10.3 dbar         0 to 69 s     70 samples
  descent       2.23 to 205.84 dbar    70 to 290 s   181 samples
  20 reversals  4.87 to 195.6 dbar     75 to 282 s   39 samples
  ascent        166.13 to 202.94 dbar  291 to 310 s  20 samples

Likely sensor faults
  spike in temperature_1  60.99 dbar           133 s         1 sample    rejected
  spike in pressure       depth unknown        146 s         1 sample    rejected
  frozen salinity_2       89.4 to 103.09 dbar  165 to 178 s  12 samples  rejected
  diverging temperature   140 to 146.55 dbar   220 to 229 s  8 samples   rejected

Seen by both sensors, so likely real
  step in temperature      35.23 dbar             108 s         1 sample   good
  step in salinity         35.23 dbar             108 s         1 sample   good
  inversion in both pairs  170.36 to 172.31 dbar  253 to 254 s  2 samples  suspect
