{
  "pressure": { "min": -1, "max": 6000, "max_speed": 4 },
  "temperature": { "min": -2.5, "max": 35, "spike": 0.2, "difference": 0.05, "noise": 0.01 },
  "salinity": { "min": 2, "max": 41, "spike": 0.2, "difference": 0.05, "noise": 0.01 },
  "samples": { "spike": 3, "frozen": 8, "diverging": 5 },
  "soak": { "max_pressure": 15, "swell_height": 2, "swell_period": 12 },
  "density": { "per_degree": -0.05, "per_salinity": 0.8, "inversion": 0.03, "span": 3 },
  "coverage": { "top": 4, "bottom": 200, "max_spacing": 3, "max_lost": 10 }
}
