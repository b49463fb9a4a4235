// The quantities that the service works with, and the range that each may have.

// What the factory calls a trough or a roller.
pub type Name = Text where 1 <= it.size <= 64

// Cubic meters of air a minute.
pub type Airflow = Int where 1 <= it <= 100_000

// A scale may show nothing, but a quantity of leaf weighs something. Their `units` are grams.
pub type Kilograms = Decimal(3)
pub type ScaleWeight = Kilograms where 0 <= it <= 100_000
pub type LeafWeight = Kilograms where 0 < it <= 100_000

pub type Percent = Decimal(2)

// Water as a share of the leaf's whole weight.
pub type Moisture = Percent where 1 <= it <= 99

pub type Humidity = Percent where 0 <= it <= 100

// A percentage of a fan's full speed.
pub type FanSpeed = Int where 0 <= it <= 100

pub type Celsius = Decimal(2)
pub type Temperature = Celsius where -20 <= it <= 60

// How far the heater raises the air's temperature.
pub type Warming = Celsius where 0 <= it <= 80

// Its `units` are watts.
pub type Kilowatts = Decimal(3)
pub type Heat = Kilowatts where 0 <= it <= 1_000_000

// A span of up to a day.
pub type Minutes = Int where 1 <= it <= 1_440
