test "a blank is none, and a zero is 0" {
  expect read_loss(each("", "  "), :usd) is none
  expect read_loss(each("0", "0.00", "0k"), :usd) == 0
}

test "a loss can be written in the usual ways" {
  typed = each("1250000", " 1,250,000 ", "$1,250,000.00", "$1.25M", "1250 k", "0.00125bn")
  expect read_loss(typed, :usd) == 1_250_000
  expect read_loss("€1.25M", :eur) == 1_250_000
  expect read_loss("1.05m", :usd) == 1_050_000
}

test "what isn't plainly a whole amount is refused" {
  typed =
    each("-", "-5", "n/a", "$", "m", "1,5", "1,25m", ",500", "1.000", "12.5", "1.2345k", "1e6")
  expect read_loss(typed, :usd) fails e and e.message.contains("isn't a loss")
  expect read_loss("1000bn", :usd) fails e and e.message.contains("can't be over")
}

test "a comma after a leading 0 isn't taken for a thousands separator" {
  expect read_loss(each("0,125m", "0,500", "00,250k"), :usd) fails e
    and e.message.contains("isn't a loss")
}

type Digits = Int where 0 <= it <= 999

// A third of the fractions have three digits, and so look like a group of thousands.
test "a short amount is read as its writer meant it, or refused if its mark is a comma" (
  whole: Digits,
  digits: Digits,
) {
  (suffix, multiple) = each(("k", 1_000), (" K", 1_000), ("m", 1_000_000), ("Bn", 1_000_000_000))
  (symbol, width) = (each("", "$"), each(1, 2, 3))
  fraction = digits % 10.pow(width)
  meant = whole * multiple + fraction * multiple / 10.pow(width)
  expect read_loss("{symbol}{whole}.{fraction.zero_pad(width)}{suffix}", :usd) == meant
  expect read_loss("{symbol}{whole},{fraction.zero_pad(width)}{suffix}", :usd) fails e
    and e.message.contains("Use no comma")
}

test "no text with a comma is read once it ends in k, m or bn" (loss: Loss, tail: Text) {
  typed = "{(loss + 1_000).with_commas()}{each("", ".5", tail)}{each("k", "m", "bn")}"
  expect read_loss(typed, :usd) fails e and e.message.contains("Use no comma")
}

test "every loss is read back from what the grid shows for it" (loss: Loss) {
  expect read_loss(loss.with_commas(), :usd) == loss
}

test "any text is read or refused, and only a blank one gives a blank" (
  typed: Text,
  currency: Currency,
) {
  loss = read_loss(typed, currency) catch _ { return }
  expect (loss is none) == unicode.trim(typed).is_empty()
}

test "every return period is read back, with or without its commas" (period: Period) {
  expect read_period(period.with_commas()) == period and read_period(" {period} ") == period
}

test "what isn't a whole number of years in range is refused" {
  typed = each("0", "2.5", "100,001", "-5", "x", "1.000", "2,5", "$250", "2.5k", "1/250")
  expect read_period(typed) fails e and e.message.contains("isn't a return period")
}

test "only a blank text gives a blank return period" (typed: Text) {
  period = read_period(typed) catch _ { return }
  expect (period is none) == unicode.trim(typed).is_empty()
}
