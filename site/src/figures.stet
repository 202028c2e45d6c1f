// How amounts and events are written.
import locale
import ../../share/worksheet { Currency, EventDetails, Money }

pub fn money(amount: Money, currency: Currency) -> Text { locale.money(amount, currency.code()) }

pub fn difference(change: Money, currency: Currency) -> Text {
  if change == 0 { return "No change" }
  "{if change > 0 { "+" } else { "−" }}{money(change.abs(), currency)}"
}

pub fn amount(whole_units: Int, currency: Currency) -> Text {
  locale.money(whole_units, currency.code(), decimals: 0)
}

pub fn share(part: Int, whole: Int) -> Text {
  locale.percent(percent_of(part, whole) / 100, decimals: 2)
}

// This is only for showing. Charges are worked out exactly, on the server.
pub fn percent_of(part: Int, whole: Int) -> F64 {
  if whole == 0 { 0 } else { 100 * F64(part) / F64(whole) }
}

pub view EventName(details: EventDetails) {
  <span class="event-name">
    {details.name}
    if details.magnitude is some(magnitude) { <small class="muted">" M{magnitude}"</small> }
  </span>
}

// A branch has the same color in each of a cover's tables and charts.
pub fn series(column: Int) -> HtmlName { "series-{column % 12}" }

pub view Swatch(column: Int) { <span class="swatch {series(column)}"></span> }

pub view ShareBar(part: Int, whole: Int) {
  <span class="share">
    <span class="bar"><span style.width="{percent_of(part, whole)}%"></span></span>
    <span>{share(part, whole)}</span>
  </span>
}
