// The quantities that the yard deals in. All are exact, and their limits are tested as a request is
// read.
import server/owned

pub type Name = Text
  where it.char_count() <= 100 and not it.is_blank(),
    "must have 1 to 100 characters, and not be blank"

pub type Reason = Text
  where it.char_count() <= 500 and not it.is_blank(),
    "must have 1 to 500 characters, and not be blank"

// The price of a kilogram, in the yard's one currency.
pub type PerKg = Decimal(4)
pub type Price = PerKg where 0 <= it <= 1_000_000

pub type Money = Decimal(2)
pub type Wage = Money where 0 <= it <= 1_000_000

pub type Percent = Decimal(2)
pub type Margin = Percent where 0 <= it <= 100

pub type Kg = Decimal(3)

// One weighing.
pub type Load = Kg where 0 < it <= 1_000_000

// What a heap or a pile holds.
pub const max_held: Kg = 10_000_000
pub type Held = Kg where 0 <= it <= max_held

// The work on one job, added up over everyone who did it.
pub type Labor = Decimal(2)
pub type Hours = Labor where 0 < it <= 1000

// A list's `after` and `limit`, from the query string.
pub type Paging = owned.Wanted<100>
