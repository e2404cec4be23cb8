// The quantities that the yard deals in. All are exact, and their limits are tested as a request is
// read.

pub type Name = Text where it.char_count() <= 100 and not it.is_blank()

// The price of a kilogram, in the yard's one currency.
pub type PerKg = Decimal(4)
pub type Price = PerKg where 0 <= it <= 1_000_000

pub type Money = Decimal(2)
pub type Wage = Money where 0 <= it <= 1_000_000

pub type Percent = Decimal(2)
pub type Margin = Percent where 0 <= it <= 100
