// How amounts and events are written.
import locale
import ../../share/worksheet { Currency, EventDetails, Money }

pub fn money(amount: Money, currency: Currency) -> Text { locale.money(amount, currency.code()) }

pub view EventName(details: EventDetails) {
  <span class="event-name">
    {details.name}
    if details.magnitude is some(magnitude) { <small class="muted">" M{magnitude}"</small> }
  </span>
}
