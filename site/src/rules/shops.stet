// The three invented shops, and how their customers behave.
import json { Json }
import ./calendar { Day, date_of, day_of, weekday }
import ./sale { Payment }

pub table Shop | title: Str      | trade: Str  | sales_a_day: F64 | festiveness: F64 {
  furniture    | "Casa Jatobá"   | "Furniture" | 4.5              | 1.0
  boutique     | "Ateliê Maré"   | "Boutique"  | 7.0              | 0.8
  bakery       | "Padaria Sabiá" | "Bakery"    | 10.0             | 0.15
}

pub Shop is Json

// This is an item's name and its usual price, in reais.
pub type Item = (Str, Int)

pub table items(shop: Shop) -> List<Item> {
  :furniture => [
    ("Sofa", 3200), ("Dining table", 2100), ("Wardrobe", 1900), ("Mattress", 1500),
    ("Armchair", 1100), ("Desk", 780), ("Bookcase", 640), ("Rug", 420), ("Hammock", 240),
    ("Floor lamp", 190),
  ]
  :boutique  => [
    ("Party dress", 690), ("Leather bag", 480), ("Linen dress", 340), ("Jeans", 260),
    ("Sandals", 190), ("Bikini", 170), ("Lace blouse", 150), ("Straw hat", 90),
  ]
  :bakery    => [
    ("Party order", 260), ("Birthday cake", 120), ("Breakfast basket", 85), ("Brigadeiros", 48),
    ("Coxinhas", 36), ("Pão de queijo", 24), ("Corn cake", 22), ("Coffee and bread", 14),
  ]
}

// Each way to pay has a weight, which says how often it's chosen.
pub table habits(shop: Shop) -> List<(Payment, F64)> {
  :furniture => [
    (:pix, 12.0), (:debit, 5.0), (:boleto, 4.0), (:credit(1), 5.0), (:credit(3), 7.0),
    (:credit(5), 6.0), (:credit(6), 12.0), (:credit(8), 5.0), (:credit(10), 22.0),
    (:credit(12), 22.0),
  ]
  :boutique  => [
    (:pix, 22.0), (:debit, 12.0), (:boleto, 2.0), (:credit(1), 12.0), (:credit(2), 12.0),
    (:credit(3), 20.0), (:credit(4), 8.0), (:credit(6), 12.0),
  ]
  :bakery    => [(:pix, 45.0), (:debit, 33.0), (:credit(1), 17.0), (:credit(2), 5.0)]
}

// Black Friday is the day after November's fourth Thursday.
pub fn black_friday(year: Int) -> Day {
  earliest = day_of(year, 11, 23)
  earliest + (4 - weekday(earliest)).floor_mod(7)
}

// Mother's Day is May's second Sunday.
fn mothers_day(year: Int) -> Day {
  earliest = day_of(year, 5, 8)
  earliest + 6 - weekday(earliest)
}

// Returns the extra trade that the season brings, where 1 is a whole ordinary day's.
fn rush(day: Day) -> F64 {
  date = date_of(day)
  if day == black_friday(date.year) { return 7.0 }
  if -4 <= day - black_friday(date.year) <= 2 { return 1.8 }
  if -7 <= day - mothers_day(date.year) < 0 { return 1.1 }
  match (date.month, date.day) {
    (12, 10..=23) => 0.9
    (6, 6..=12) => 0.6  // Brazil's lovers give presents on June 12.
    (1 | 2, _) => -0.2
    else => 0.0
  }
}

const weekday_trade = [0.8, 0.85, 0.9, 1.0, 1.25, 1.6, 0.6]

pub fn Shop.expected_sales(self, day: Day) -> F64 {
  @sales_a_day * weekday_trade[weekday(day)] * (1.0 + @festiveness * rush(day))
}
