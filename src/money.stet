// Money is counted in paisa, and added up in an i128, which no village could overflow. Only the
// figures on a bill become Rupees, so only they can be too large.
import ./words

// An amount in paisa, as typed in a tariff or on a receipt.
pub type Amount = Int where 0 <= it <= 999_999_999

pub type Rupees = Decimal(2)

pub type TooLarge {}

pub TooLarge is Shown {
  fn text(self) -> Text { "a sum is too large to hold exactly" }
}

pub fn in_rupees(paisa: i128) -> Rupees {
  claim succeeds == (Int.min_value() <= paisa <= Int.max_value())
  claim if succeeds { result.units == paisa }

  Rupees.units(Int.of(paisa) else fail TooLarge {})
}

fn digits(text: Str, most: Int) -> Size? {
  // words.number allows spaces around a number, but there may be none inside an amount.
  if text.char_count() > most or text.char_list().any(c => c.is_space()) { return none }
  words.number(text)
}

// Reads rupees: one to seven digits, then optionally a point and one or two more.
pub fn parse(text: Str) -> Amount? {
  (whole, after_point) = text.cut('.')
  fraction = after_point else "00"
  rupees = try digits(whole, 7)
  decimals = try digits(fraction, 2)
  Amount(rupees * 100 + if fraction.char_count() == 1 { decimals * 10 } else { decimals })
}
