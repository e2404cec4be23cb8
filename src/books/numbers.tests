// Writes the model's numbers as the server does.

fn decimal(count: Int, places: Int) -> Text {
  one = 10.pow(places)
  "{if count < 0 { "-" } else { "" }}{count.abs() / one}.{(count.abs() % one).zero_pad(places)}"
}

pub fn kg(grams: Int) -> Text { decimal(grams, 3) }
pub fn per_kg(price: Int) -> Text { decimal(price, 4) }
pub fn two_places(count: Int) -> Text { decimal(count, 2) }
pub fn nearest(amount: Int, divisor: Int) -> Int { (2 * amount + divisor) / (2 * divisor) }

// The ids of the grades, and also of the heaps.
pub const ids: List<Int> = [1, 2, 3, 4, 5]
