// What the probe records.

// Numbers are exact, so a reading that's right on a limit is never pushed over it by rounding.
pub type Fixed = Decimal(6)

// The range leaves room for sums and differences, and is far beyond any time or reading.
pub type Number = Fixed where -1_000_000_000_000 <= it <= 1_000_000_000_000

pub fn number_text(number: Fixed) -> Text { number.text().without_trailing_zeros() }

// Rounds to six places. Returns none for a blank, a word, NaN, or a fill value such as 1e36.
pub fn parse_number(text: Str) -> Number? {
  Number.of(Fixed.read(text) else try Fixed.from_float(try text.to_float(), :half_even))
}

// The names are also those of the columns in a cast's file.
pub type Sensor = pressure | temperature_1 | temperature_2 | salinity_1 | salinity_2

// The twin of each pair that's ignored at a sample, if either is. So both can never be.
pub data Ignored { temperature: Side? = none, salinity: Side? = none }

pub fn Ignored.side(self, quantity: Quantity) -> Side? {
  match quantity {
    :temperature => @temperature
    :salinity => @salinity
  }
}

pub fn Ignored.has(self, sensor: Sensor) -> Bool {
  match sensor {
    :pressure => false
    :temperature_1 => @temperature == :first
    :temperature_2 => @temperature == :second
    :salinity_1 => @salinity == :first
    :salinity_2 => @salinity == :second
  }
}

// One line of a cast. A reading is none if its cell held no number.
pub data Row {
  time: Number,
  pressure: Number?,
  temperature_1: Number?,
  temperature_2: Number?,
  salinity_1: Number?,
  salinity_2: Number?,
  ignored: Ignored = Ignored {},  // An ignored reading is kept only so that it can be saved.
}

pub fn Row.reading(self, sensor: Sensor) -> Number? {
  match sensor {
    :pressure => @pressure
    :temperature_1 => @temperature_1
    :temperature_2 => @temperature_2
    :salinity_1 => @salinity_1
    :salinity_2 => @salinity_2
  }
}

// The readings of two sensors that measure the same thing.
pub data Pair { first: Number, second: Number }

fn pair_of(first: Number?, second: Number?, ignored: Side?) -> Pair? {
  Pair {
    first: try (if ignored == :first { second } else { first }),
    second: try (if ignored == :second { first } else { second }),
  }
}

// A row that has all its readings, once each that's ignored has been replaced by its twin's.
pub data Sample {
  time: Number,
  pressure: Number,
  temperature: Pair,
  salinity: Pair,
  ignored: Ignored = Ignored {},
}
  where (ignored.temperature is none or temperature.first == temperature.second)
    and (ignored.salinity is none or salinity.first == salinity.second)

pub fn Row.sample(self) -> Sample? {
  claim if result is some(sample) {
    sample.time == @time and sample.pressure == @pressure and sample.ignored == @ignored
  }

  claim every quantity: Quantity, side: Side {
    if result is some(sample) {
      source = if @ignored.has(quantity.sensor(side)) { side.other() } else { side }
      sample.reading(quantity, side) == @reading(quantity.sensor(source))
    }
  }

  Sample {
    time: @time,
    pressure: try @pressure,
    temperature: try pair_of(@temperature_1, @temperature_2, @ignored.temperature),
    salinity: try pair_of(@salinity_1, @salinity_2, @ignored.salinity),
    ignored: @ignored,
  }
}

// What's measured by a pair of sensors, and which one of the pair.
pub type Quantity = temperature | salinity
pub type Side = first | second

pub fn Side.other(self) -> Side {
  if self == :first { :second } else { :first }
}

pub fn Quantity.sensor(self, side: Side) -> Sensor {
  match self {
    :temperature => if side == :first { :temperature_1 } else { :temperature_2 }
    :salinity => if side == :first { :salinity_1 } else { :salinity_2 }
  }
}

pub fn Sample.pair(self, quantity: Quantity) -> Pair {
  match quantity {
    :temperature => @temperature
    :salinity => @salinity
  }
}

pub fn Sample.reading(self, quantity: Quantity, side: Side) -> Number {
  if side == :first { @pair(quantity).first } else { @pair(quantity).second }
}

// Whether one sensor gave both readings of the quantity, because its twin is ignored.
pub fn Sample.is_lone(self, quantity: Quantity) -> Bool { @ignored.side(quantity) is not none }

// A cast as it's read from its file: its times rise, and no sensor is ignored yet.
pub spec fn is_as_read(rows: [Row]) -> Bool {
  (every at in 0..rows.size, later in at + 1..rows.size { rows[at].time < rows[later].time })
    and every row in rows { row.ignored == Ignored {} }
}
