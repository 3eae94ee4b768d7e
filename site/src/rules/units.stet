// Traffic is counted in whole megabits, so adding and ranking it never rounds anything. A reading
// is the megabits that were sent in five minutes, and only becomes a rate when it's shown.

pub const minutes_per_reading = 5
pub const seconds_per_reading = 300
pub const minutes_per_day = 1440
pub const readings_per_day = 288

// A gigabyte is a thousand million bytes, as it is on a supplier's invoice.
pub const megabits_per_gigabyte = 8000

pub const max_mbps = 400_000

pub type Megabits = Int
pub type Mbps = Int where 0 <= it <= max_mbps, "Enter a whole number from 0 to 400,000."
pub type MinuteOfDay = Int where 0 <= it < minutes_per_day
pub type Name = Text where not it.is_blank() and it.size <= 120, "Enter a short name."

// The reading that a steady rate gives.
pub fn reading_at(rate: Mbps) -> Megabits { rate * seconds_per_reading }
