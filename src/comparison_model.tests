// Takes several covers through generated steps, and compares every statement's line after each with
// a plain model that's written from NOTES.md. src/model.tests has only one cover.
import calls { Seen }
import server/scenarios { kill, start }
import ../share/comparing { Comparison, EarlierCharge }
import ../share/worksheet { Currency, Money, Name, Price }
import ./charges
import ./covers
import ./helpers/example_covers { next_cover, published_2027, quake_plan }
import ./helpers/test_cover { TestCover, change_plan, publish_now }
import ./main { play }

with scenarios

// It counts back from the newest cover, and wraps around.
type Age = Int where 0 <= it <= 2
type Change = rename | raise_price | switch_currency | toggle_west
type Step = start_from(Age) | change(Age, Change) | publish(Age) | delete(Age) | crash
type Steps = List<Step> where it.size <= 10

// The losses are always 60, 40 and 0, and the price is whole, so no charge is rounded.
data Figures { name: Name, price: Price, currency: Currency = :usd, has_west: Bool = true }

fn Figures.charge(self, column: Int) -> Money? {
  if column == 2 and not @has_west { return none }
  Money.units(@price.units * [60, 40, 0][column] / 100)
}

// `earlier` is the earlier cover's latest version, with its number, when this one was published.
data Version { figures: Figures, earlier: (Int, Figures)? }

fn Version.line(self, column: Int, charge: Money) -> Comparison? {
  (number, earlier) = try @earlier
  line: EarlierCharge = match earlier.charge(column) {
    none => :not_shared
    some(amount) if earlier.currency != @figures.currency =>
      :other_currency(amount, earlier.currency)
    some(amount) => :same_currency(amount, Money.units(charge.units - amount.units))
  }

  version = earlier.charge(column).map(_ => number)
  Comparison { cover_name: earlier.name, version, charge: line }
}

data Modeled { cover: TestCover, working: Figures, earlier_id: Text?, versions: List<Version> = [] }

fn at_age(model: [Modeled], age: Age) -> Int { model.size - 1 - age % model.size }

fn latest_of(model: [Modeled], id: Text?) -> (Int, Figures)? {
  versions = (try model.first_where(it => it.cover.id == id)).versions
  (versions.size, (try versions.last()).figures)
}

// `number` is the step's own, and makes each name new.
fn take_step(edit model: List<Modeled>, step: Step, number: Int) {
  name: Name = "Cover {number}"
  match step {
    :start_from(age) => {
      earlier = copy model[at_age(model, age)].cover
      cover = next_cover(earlier, name: name, price: 1200, losses: [60, 40, 0])
      model.push(Modeled { cover, working: Figures { name, price: 1200 }, earlier_id: earlier.id })
    }
    :change(age, change) => {
      edit changed = model[at_age(model, age)]
      edit working = changed.working
      match change {
        :rename => working.name = name
        :raise_price => working.price += 333
        :switch_currency => working.currency = if working.currency is :usd { :cad } else { :usd }
        :toggle_west => working.has_west = not working.has_west
      }

      save_plan(changed)
    }
    :publish(age) => {
      place = at_age(model, age)
      Modeled { cover, working, earlier_id, versions } = copy model[place]
      if versions.last()?.figures == working {
        expect publish_now(cover, "A note") fails e and e.message.contains("already published")
      } else {
        publish_now(cover, "A note")
        earlier = latest_of(model, earlier_id)
        model[place].versions.push(Version { figures: working, earlier })
      }
    }
    :delete(age) => if model[at_age(model, age)].versions.is_empty() {
      cover = model.remove(at_age(model, age)).cover
      cover.chief.send(Server.covers.delete(cover.id, Seen.of(cover.sheet())))
    }
    :crash => {
      kill()
      start([])
    }
  }
}

fn save_plan(modeled: Modeled) {
  Modeled { cover, working, .. } = modeled
  var plan =
    quake_plan(cover.branch_ids[..if working.has_west { 3 } else { 2 }], name: working.name)
  plan.terms.price = working.price
  plan.terms.currency = working.currency
  change_plan(cover.chief, cover.id, plan)
}

fn check_statements(modeled: Modeled) {
  cover = modeled.cover
  for index, version in modeled.versions {
    for column, branch_id in cover.branch_ids {
      charge = version.figures.charge(column) else continue
      opened = cover.chief.send(Server.charges.open(cover.id, index + 1, branch_id))
      expect opened.statement.charge == charge and opened.comparison == version.line(column, charge)
    }
  }
}

fn compare(steps: [Step]) {
  play(() => {
    working = Figures { name: "Quake 2027", price: 1000 }
    versions: List<Version> = [Version { figures: working, earlier: none }]
    var model: List<Modeled> = [
      Modeled { cover: published_2027(), working, earlier_id: none, versions },
    ]
    for number, step in steps {
      take_step(edit model, step, number)
      for modeled in model { check_statements(modeled) }
    }
  })
}

test "every statement's line agrees with a plain model" (first: Steps, then: Steps) {
  set_time_limit(5m)
  compare(
    [Step.start_from(0)] + first + [Step.publish(0)] + then + [Step.publish(1), Step.publish(0)]
  )
}

test "it agrees as either cover is changed, and the earlier one is published again" {
  set_time_limit(2m)
  change = each(Change.all)
  compare([
    :start_from(0), :change(each(0, 1), change), :publish(0), :publish(1), :publish(0),
    :change(0, :raise_price), :publish(0), :change(1, change), :publish(1),
  ])
}
