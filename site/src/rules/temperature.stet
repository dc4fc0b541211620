// Temperatures are whole numbers, so that rules about them can be proved. The unit is tiny because
// a swimmer moves very little in one tick, and still has to feel a difference.
pub const degree = 100_000

pub const snowmelt = 4 * degree
pub const ground = 22 * degree
pub const boiling = 96 * degree

pub type Temperature = Int where snowmelt <= it <= boiling

// How far the water is from a cell's favorite temperature. It has no sign, so it doesn't even tell
// the cell whether it's too hot or too cold.
pub type Discomfort = Int where 0 <= it <= boiling - snowmelt

pub fn in_degrees(amount: Int) -> F32 { F32(amount) / F32(degree) }
