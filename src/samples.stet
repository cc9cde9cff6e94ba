// What the probe records.

// Numbers are exact, so a reading that's right on a limit is never pushed over it by rounding.
pub type Fixed = Decimal(6)

// The range leaves room for sums and differences, and is far beyond any time or reading.
pub type Number = Fixed where -1_000_000_000_000 <= it <= 1_000_000_000_000

pub fn number_text(number: Fixed) -> Text { number.text().without_trailing_zeros() }

// The names are also those of the columns in a cast's file.
pub type Sensor = pressure | temperature_1 | temperature_2 | salinity_1 | salinity_2

// One line of a cast. A reading is none if its cell held no number.
pub data Row {
  time: Number,
  pressure: Number?,
  temperature_1: Number?,
  temperature_2: Number?,
  salinity_1: Number?,
  salinity_2: Number?,
}

pub fn Row.reading(self, sensor: Sensor) -> Number? {
  match sensor {
    :pressure => @pressure
    :temperature_1 => @temperature_1
    :temperature_2 => @temperature_2
    :salinity_1 => @salinity_1
    :salinity_2 => @salinity_2
  }
}

// The readings of two sensors that measure the same thing.
pub data Pair { first: Number, second: Number }

// A row that has all its readings.
pub data Sample { time: Number, pressure: Number, temperature: Pair, salinity: Pair }

pub fn Row.sample(self) -> Sample? {
  claim if result is some(sample) {
    sample.time == @time
      and sample.pressure == @pressure
      and sample.temperature.first == @temperature_1
      and sample.temperature.second == @temperature_2
      and sample.salinity.first == @salinity_1
      and sample.salinity.second == @salinity_2
  }

  Sample {
    time: @time,
    pressure: try @pressure,
    temperature: Pair { first: try @temperature_1, second: try @temperature_2 },
    salinity: Pair { first: try @salinity_1, second: try @salinity_2 },
  }
}

// What's measured by a pair of sensors, and which one of the pair.
pub type Quantity = temperature | salinity
pub type Side = first | second

pub fn Side.other(self) -> Side {
  if self == :first { :second } else { :first }
}

pub fn Quantity.sensor(self, side: Side) -> Sensor {
  match self {
    :temperature => if side == :first { :temperature_1 } else { :temperature_2 }
    :salinity => if side == :first { :salinity_1 } else { :salinity_2 }
  }
}

pub fn Sample.pair(self, quantity: Quantity) -> Pair {
  match quantity {
    :temperature => @temperature
    :salinity => @salinity
  }
}

pub fn Sample.reading(self, quantity: Quantity, side: Side) -> Number {
  if side == :first { @pair(quantity).first } else { @pair(quantity).second }
}
