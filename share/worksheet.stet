// A cover as the modelers work on it: a row for each imagined earthquake, and a column for each
// branch. A form shows the message that follows each `where`.

pub const max_events = 100
pub const max_branches = 30

pub type Name = Text
  where not it.is_blank() and it.char_count() <= 80, "Enter a name of up to 80 characters."

pub type Note = Text where it.char_count() <= 500, "Keep the note to 500 characters."

pub type Money = Decimal(2)
pub type Price = Money where 0 < it <= 100_000_000_000, "Enter a price above 0, up to 100 billion."

// A loss is in whole units of the cover's currency.
pub type Loss = Int where 0 <= it <= 999_999_999_999, "Enter a loss from 0 to 999,999,999,999."

pub type Retention = Int
  where 0 <= it <= 999_999_999_999, "Enter a retention from 0 to 999,999,999,999."

pub type Limit = Int
  where 1 <= it <= 999_999_999_999, "Enter a limit from 1 to 999,999,999,999, or leave it blank."

// An event with a return period of 250 comes once in 250 years.
pub type Period = Int where 1 <= it <= 100_000, "Enter a return period from 1 to 100,000 years."

pub type WorstCount = Int where 1 <= it <= max_events, "Enter a number from 1 to 100."
pub type Magnitude = Decimal(1) where 1 <= it <= 10, "Enter a magnitude from 1 to 10."

// Each of these has cents, which charges are worked out to.
pub type Currency = usd | eur | gbp | chf | cad | aud | nzd | mxn

pub fn Currency.code(self) -> Text { @name.upper_ascii() }

// `worst_count` is the cutoff: how many events count, before any ties.
pub data Terms {
  name: Name,
  currency: Currency,
  price: Price,
  worst_count: WorstCount,
  retention: Retention = 0,
  limit: Limit? = none,
  weighs_by_likelihood: Bool = false,
}

// Under plain terms, a branch's part is just what it loses in the worst events.
pub fn Terms.is_plain(self) -> Bool {
  @retention == 0 and @limit is none and not @weighs_by_likelihood
}

pub data Branch { key id: Text, name: Text }
pub data EventDetails { name: Name, magnitude: Magnitude? = none }

// `losses` are in the order of the worksheet's branches, and a blank loss or period is none.
pub data Event { key id: Text, details: EventDetails, losses: List<Loss?>, period: Period? = none }

pub data Worksheet { terms: Terms, branches: List<Branch>, events: List<Event> }
  where events.all(event => event.losses.size == branches.size)

pub fn Worksheet.blank_count(self) -> Int {
  @events.sum(event => event.losses.count(loss => loss is none))
}

pub fn Worksheet.lacks_period(self, event: Event) -> Bool {
  @terms.weighs_by_likelihood and event.period is none
}

// A blank return period only counts while it's in use.
pub fn Worksheet.blank_period_count(self) -> Int { @events.count(event => @lacks_period(event)) }

// Leaves out return periods that aren't in use, since they're no part of the figures.
pub fn Worksheet.figures(self) -> Worksheet {
  claim result.terms == @terms and result.branches == @branches
  claim result.events == @events.map(event => {
    Event { ..event, period: if @terms.weighs_by_likelihood { event.period } else { none } }
  })

  if @terms.weighs_by_likelihood { return self }
  Worksheet { ..self, events: @events.map(event => Event { ..event, period: none }) }
}

// Returns none if any of the losses is blank.
pub fn Event.known_losses(self) -> List<Loss>? {
  claim (result is none) == @losses.any(loss => loss is none)
  claim if result is some(known) {
    known.size == @losses.size and (every i in 0..known.size { @losses[i] == known[i] })
  }

  var known = List<Loss>()
  for loss in @losses { known.push(try loss) }
  known
}
