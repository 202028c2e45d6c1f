// How amounts are written.
import locale
import ../../share/worksheet { Currency, Money }

pub fn money(amount: Money, currency: Currency) -> Text { locale.money(amount, currency.code()) }
