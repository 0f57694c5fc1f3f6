// How a round's cups are made.

pub table Way    | label: Str {
  each_cup_dry   | "Each cup dry"
  corner_batches | "From corner batches"
}

// This is a share of the dry weight.
pub type WaterPercent = Int where 0 <= it <= 200, "Enter a whole number from 0 to 200."

// This is a share of the most that's poured from any one batch.
pub type SparePercent = Int where 0 <= it <= 100, "Enter a whole number from 0 to 100."

// Only corner batches use the water and the spare, but they're kept either way.
pub data Mixing { way: Way = :each_cup_dry, water: WaterPercent = 80, spare: SparePercent = 10 }
