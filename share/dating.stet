// What a lab head writes down about a date. A form shows the message that follows each `where`.
import ./depths { Depth }
import ./records { Reason }

// Calendar years before 1950, or "cal BP". So mud from 2020 is -70.
pub type Age = Int
  where -200 <= it <= 10_000_000, "Enter a whole number of years from -200 to 10,000,000."

pub type AgeError = Int
  where 0 <= it <= 1_000_000, "Enter a whole number of years from 0 to 1,000,000."

pub type DateLabel = Text where it.char_count() <= 30, "Keep the label to 30 characters."

pub data DateDetails {
  depth: Depth,
  age: Age,
  error: AgeError? = none,
  label: DateLabel = "",
  why_set_aside: Reason? = none,
}

pub fn DateDetails.is_in_use(self) -> Bool { @why_set_aside is none }

// Two dates can both be in use only if one is deeper and older, whatever their errors.
pub fn DateDetails.conflicts_with(self, other: DateDetails) -> Bool {
  is_above = @depth < other.depth and @age < other.age
  is_below = @depth > other.depth and @age > other.age
  @is_in_use() and other.is_in_use() and not is_above and not is_below
}
