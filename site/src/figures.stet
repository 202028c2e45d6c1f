// How amounts and events are written.
import big { Nat }
import locale
import ../../share/comparing { Comparison }
import ../../share/worksheet { Currency, EventDetails, Money, Period, Terms }

pub fn money(amount: Money, currency: Currency) -> Text { locale.money(amount, currency.code()) }

pub fn difference(change: Money, currency: Currency) -> Text {
  if change == 0 { return "No change" }
  "{if change > 0 { "+" } else { "−" }}{money(change.abs(), currency)}"
}

pub fn amount(whole_units: Int, currency: Currency) -> Text {
  locale.money(whole_units, currency.code(), decimals: 0)
}

pub fn policy_text(terms: Terms) -> Text {
  limit = terms.limit.map(it => "limit {amount(it, terms.currency)}") else "no limit"
  weighing = if terms.weighs_by_likelihood { "weighed" } else { "not weighed" }
  "Retention {amount(terms.retention, terms.currency)}, {limit}, {weighing} by likelihood"
}

pub fn period_text(period: Period?) -> Text { period?.with_noun("year", "years") else "" }

pub fn part_text(part: F64, currency: Currency) -> Text {
  locale.money(part, currency.code(), decimals: part_decimals(part))
}

// A credit or a part can be far less than a cent, so it's shown to at least six digits, less any
// zeros at the end.
pub fn part_decimals(part: F64) -> Int {
  var decimals = 0, shifted = part
  while shifted < 100_000 and decimals < most_decimals {
    decimals += 1
    shifted *= 10
  }

  var digits = shifted.round().to_int() else panic("a part is no more than the company's losses")
  while decimals > 0 and digits % 10 == 0 {
    decimals -= 1
    digits /= 10
  }

  // Money isn't written with one decimal, and three could be taken for a group of thousands.
  if decimals is 1 | 3 { decimals + 1 } else { decimals }
}

const most_decimals = 20  // that a browser will format

pub const rounding_note =
  "Credits and parts are shown rounded. The charges come from their exact values."

// How a branch's losses become its part, under terms that aren't plain.
pub fn method_text(terms: Terms) -> Text {
  each_one = if terms.weighs_by_likelihood {
    ", each divided by the event's return period"
  } else {
    ""
  }

  "An event's payout is the company's loss less the retention, but never below 0 or above any limit. It's credited to the branches in proportion to their losses. A branch's part is the sum of its credits in the worst events{each_one}."
}

pub fn share(part: Nat, whole: Nat) -> Text {
  locale.percent(percent_of_whole(part, whole) / 100, decimals: 2)
}

// These are only for showing. Charges are worked out exactly, on the server.
pub fn quotient(dividend: Nat, divisor: Nat) -> F64 {
  dividend.to_integer().divide_to_float(divisor.to_integer())
    else panic("it's an amount or a share")
}

// Either may be too large for an F64, and then needs `quotient`. Ints don't go that way, since it
// can't take a whole of 0, as a branch with no part has. It also rounds before multiplying by 100,
// which would change a published share that's halfway between two hundredths, such as 2.975%.
fn percent_of_whole(part: Nat, whole: Nat) -> F64 {
  if part.to_integer().to_int() is some(small_part)
      and whole.to_integer().to_int() is some(small_whole) {
    return percent_of(small_part, small_whole)
  }

  100 * quotient(part, whole)
}

pub fn percent_of(part: Int, whole: Int) -> F64 {
  if whole == 0 { 0 } else { 100 * F64(part) / F64(whole) }
}

pub view EventName(details: EventDetails) {
  <span class="event-name">
    {details.name}
    if details.magnitude is some(magnitude) { <small class="muted">" M{magnitude}"</small> }
  </span>
}

pub view ComparisonLine(comparison: Comparison, currency: Currency) {
  live name = comparison.cover_name
  live source = comparison.version.map(number => "{@name}, version {number}") else copy @name

  <p class="comparison">
    match comparison.charge {
      :not_shared => "This branch didn't share {@name}."
      :other_currency(amount, its_currency) => "{@source}: {money(amount, its_currency)}"
      :same_currency(amount, change) => {
        "{@source}: {money(amount, currency)} · "
        <strong>{difference(change, currency)}</strong>
      }
    }
  </p>
}

// A branch has the same color in each of a cover's tables and charts.
pub fn series(column: Int) -> HtmlName { "series-{column % 12}" }

pub view Swatch(column: Int) { <span class="swatch {series(column)}"></span> }

pub view ShareBar(part: Nat, whole: Nat) {
  <span class="share">
    <span class="bar"><span style.width="{percent_of_whole(part, whole)}%"></span></span>
    <span>{share(part, whole)}</span>
  </span>
}
