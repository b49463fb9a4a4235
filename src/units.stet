// The quantities that the service works with, and the range that each may have.

// What the factory calls a trough or a roller.
pub type Name = Text where 1 <= it.size <= 64

// Cubic meters of air a minute.
pub type Airflow = Int where 1 <= it <= 100_000
