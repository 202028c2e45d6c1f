// How amounts and events are written.
import big { Nat }
import locale
import ../../share/worksheet { Currency, EventDetails, Money, Terms }

pub fn money(amount: Money, currency: Currency) -> Text { locale.money(amount, currency.code()) }

pub fn difference(change: Money, currency: Currency) -> Text {
  if change == 0 { return "No change" }
  "{if change > 0 { "+" } else { "−" }}{money(change.abs(), currency)}"
}

pub fn amount(whole_units: Int, currency: Currency) -> Text {
  locale.money(whole_units, currency.code(), decimals: 0)
}

pub fn policy_text(terms: Terms) -> Text {
  limit = terms.limit.map(it => "limit {amount(it, terms.currency)}") else "no limit"
  weighing = if terms.weighs_by_likelihood { "weighed" } else { "not weighed" }
  "Retention {amount(terms.retention, terms.currency)}, {limit}, {weighing} by likelihood"
}

pub fn part_text(part: F64, terms: Terms) -> Text {
  locale.money(part, terms.currency.code(), decimals: 0)
}

pub fn share(part: Nat, whole: Nat) -> Text {
  locale.percent(percent_of_whole(part, whole) / 100, decimals: 2)
}

// These are only for showing. Charges are worked out exactly, on the server.
pub fn quotient(dividend: Nat, divisor: Nat) -> F64 {
  dividend.to_integer().divide_to_float(divisor.to_integer())
    else panic("it's an amount or a share")
}

// Either may be too large for an F64. Plain terms give Ints, whose shares round as they always
// have.
fn percent_of_whole(part: Nat, whole: Nat) -> F64 {
  if part.to_integer().to_int() is some(small_part)
      and whole.to_integer().to_int() is some(small_whole) {
    return percent_of(small_part, small_whole)
  }

  100 * quotient(part, whole)
}

pub fn percent_of(part: Int, whole: Int) -> F64 {
  if whole == 0 { 0 } else { 100 * F64(part) / F64(whole) }
}

pub view EventName(details: EventDetails) {
  <span class="event-name">
    {details.name}
    if details.magnitude is some(magnitude) { <small class="muted">" M{magnitude}"</small> }
  </span>
}

// A branch has the same color in each of a cover's tables and charts.
pub fn series(column: Int) -> HtmlName { "series-{column % 12}" }

pub view Swatch(column: Int) { <span class="swatch {series(column)}"></span> }

pub view ShareBar(part: Nat, whole: Nat) {
  <span class="share">
    <span class="bar"><span style.width="{percent_of_whole(part, whole)}%"></span></span>
    <span>{share(part, whole)}</span>
  </span>
}
