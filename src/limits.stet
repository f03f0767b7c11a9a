// The rules of weight limits.

// A vehicle's gross weight, or a limit on it. The range is wider than any load that goes by road.
pub type Kilograms = Int where 1 <= it <= 100_000_000
