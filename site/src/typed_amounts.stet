// Reads a typed loss, return period, retention or limit.
import unicode
import ../../share/worksheet { Currency, Loss, Period }

pub data Unreadable { message: Text }

const multiples: List<(Text, Int)> = [("k", 1_000), ("m", 1_000_000), ("bn", 1_000_000_000)]

// Returns none for a blank.
pub fn read_loss(typed: Str, currency: Currency) -> Loss? fails Unreadable {
  amount = try read_typed_amount(typed, currency, "loss")
  some(Loss.of(amount) else fail Unreadable { message: "A loss can't be over 999,999,999,999." })
}

// Returns none for a blank, and leaves the range to its caller. What looks like another convention,
// as "1,5" and "1.000" do, is refused, with a message that calls the amount by `noun`.
pub fn read_typed_amount(typed: Str, currency: Currency, noun: Str) -> Int? fails Unreadable {
  text = unicode.trim(typed)
  if text.is_empty() { return none }
  number = without_symbol(text, currency, noun).lower_ascii()

  // 1,125m could mean 1,125,000, or a thousand times that.
  if number.has(',') and multiples.any(((suffix, _)) => number.ends_with(suffix)) {
    fail Unreadable {
      message: "“{text}” isn't a {noun}. Use no comma with k, m or bn. Write a fraction with a point, as in 1.125m, or the amount in full, as in 1,125,000.",
    }
  }

  amount = read_amount(number) else fail Unreadable {
    message: "“{text}” isn't a {noun}. Type a whole amount, such as 0, 1,250,000 or 1.25m.",
  }

  amount
}

// Returns none for a blank.
pub fn read_period(typed: Str) -> Period? fails Unreadable {
  text = unicode.trim(typed)
  if text.is_empty() { return none }
  if read_whole(text.strip_suffix(".00") else text) is some(years)
      and Period.of(years) is some(period) {
    return period
  }

  fail Unreadable {
    message: "“{text}” isn't a return period. Type a whole number of years, from 1 to 100,000.",
  }
}

table symbol_of(currency: Currency) -> Str? {
  :usd or :cad or :aud or :nzd or :mxn => "$"
  :eur                                 => "€"
  :gbp                                 => "£"
  :chf                                 => none
}

// Nothing is converted, so an amount in another currency is refused.
fn without_symbol(text: Str, currency: Currency, noun: Str) -> Str fails Unreadable {
  symbol =
    Currency.all.filter_map(symbol_of).first_where(it => text.starts_with(it)) else return text
  if symbol_of(currency) != symbol {
    fail Unreadable { message: "“{text}” isn't a {noun} in {currency.code()}. Convert it first." }
  }

  text[symbol.size..]
}

fn read_amount(text: Str) -> Int? {
  for (suffix, multiple) in multiples {
    if text.strip_suffix(suffix) is some(number) { return read_multiple(number.trim(), multiple) }
  }

  read_whole(text.strip_suffix(".00") else text)
}

fn read_multiple(text: Str, multiple: Int) -> Int? {
  (whole, fraction) = text.cut('.')
  digits = fraction else "0"
  if digits.size > 9 { return none }
  (scaled, scale) = (multiple * (try digits.parse_digits(10)), 10.pow(digits.size))
  if scaled % scale != 0 { return none }
  (try (try read_whole(whole)).checked_mul(multiple)).checked_add(scaled / scale)
}

// Commas have to come between groups of three digits. One that follows a leading 0, as in "0,125",
// is a decimal comma.
fn read_whole(text: Str) -> Int? {
  groups = text.split(',').list()
  is_grouped = 1 <= groups[0].size <= 3 and groups[1..].all(group => group.size == 3)
  if groups.size > 1 and (text.starts_with("0") or not is_grouped) { return none }
  text.replace(",", "").parse_digits(10)
}
