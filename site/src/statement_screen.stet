// One branch's published charge, and the events that drive it.
import icons { Icon }
import locale
import ../../share/comparing { Comparison }
import ../../src/charges { Charge, PublishedStatement }
import ../../src/statement { Statement }
import ./driver_tables { CreditTable, DriverTable, OtherEventTable }
import ./figures {
  ComparisonLine, method_text, money, part_text, policy_text, quotient, rounding_note, share,
}
import ./layout { Shell }
import ./report_view { cutoff_note }
import ./versions { PublisherNote, byline, statement_address }

view StatementScreen(
  cover_id: Text,
  version: Int,
  branch_id: Text,
) at "/charges/{cover_id}/{version}/{branch_id}" in Shell {
  live published = await Server.charges.open(cover_id, version, branch_id)
  live shown = @published.statement
  live counted = @shown.events.count(line => line.is_worst)

  <title>"{@shown.branch.name}, {@shown.terms.name}"</title>
  <header>
    <hgroup>
      <h1>"{@shown.branch.name} · {@shown.terms.name}"</h1>
      <p>{byline(@published.stamp)}</p>
      if not @shown.terms.is_plain() { <p>{policy_text(@shown.terms)}</p> }
    </hgroup>
    <button on.click={Window.print()}><Icon name={icons.printer}/>"Print"</button>
  </header>
  if version < @published.latest_version { <ReplacedNotice published={@published}/> }
  <Headline statement={@shown} comparison={@published.comparison}/>
  <PublisherNote stamp={@published.stamp}/>
  <section>
    <hgroup>
      <h2>"The events that drive this charge"</h2>
      <p>"They're chosen by the whole company's loss. {cutoff_note(@shown.terms, @counted)}."</p>
    </hgroup>
    <DriverTable statement={@shown}/>
  </section>
  if not @shown.terms.is_plain() { <Working statement={@shown}/> }
  if @counted < @shown.events.size {
    <section>
      <hgroup>
        <h2>"Events that don't count"</h2>
        <p>"They aren't among the company's worst, however much the branch would lose."</p>
      </hgroup>
      <OtherEventTable statement={@shown}/>
    </section>
  }
  if @published.history.size > 1 {
    <ChargeHistory history={@published.history} version={version}/>
  }
}

// The charge, and a sum that the branch head can check for themselves.
view Headline(statement: Statement, comparison: Comparison?) {
  live currency = statement.terms.currency
  live is_plain = statement.terms.is_plain()

  <div class="card headline">
    <div>
      <p class="muted">"Charge"</p>
      <p class="charge">{money(statement.charge, @currency)}</p>
      if comparison is some(line) {
        <ComparisonLine comparison={line} currency={@currency}/>
      }
      <p>{main_driver(statement)}</p>
    </div>
    <dl class="receipt">
      <div>
        <dt>
          if @is_plain { "Branch's loss in the worst events" } else { "Branch's part" }
        </dt>
        <dd>{part_text(quotient(statement.part, statement.scale), @currency)}</dd>
      </div>
      <div>
        <dt>
          if @is_plain { "÷ Company's loss in them" } else { "÷ Sum of all branches' parts" }
        </dt>
        <dd>{part_text(quotient(statement.whole, statement.scale), @currency)}</dd>
      </div>
      <div><dt>"× Price of the cover"</dt><dd>{money(statement.terms.price, @currency)}</dd></div>
      <div>
        <dt>"= {share(statement.part, statement.whole)} of the price"</dt>
        <dd>{money(statement.charge, @currency)}</dd>
      </div>
    </dl>
  </div>
}

view Working(statement: Statement) {
  live weighed = if statement.terms.weighs_by_likelihood {
    ", each divided by its return period"
  } else {
    ""
  }

  <section>
    <hgroup>
      <h2>"How the branch's part is worked out"</h2>
      <p>{method_text(statement.terms)}</p>
    </hgroup>
    <CreditTable statement={statement}/>
    <p class="muted footnote">
      "A credit is the payout × the branch's loss ÷ the company's loss. All branches' parts add up to these payouts{@weighed}. {rounding_note}"
    </p>
  </section>
}

fn main_driver(statement: Statement) -> Text {
  if statement.part.is_zero() {
    lack = if statement.terms.is_plain() { "loses nothing" } else { "has no credit" }
    return "This branch {lack} in the company's worst events."
  }

  lines = statement.events
  largest = lines.filter(line => lines.all(other => line.part.compare(other.part) >= 0))
  names = largest.map(line => line.details.name)
  each_part = if names.size > 1 { "each of " } else { "" }
  "{share(largest[0].part, statement.part)} of the charge comes from {each_part}{locale.list(names)}."
}

view ReplacedNotice(published: PublishedStatement) {
  <p class="alert warning">
    if published.history.first() is some(last) and last.is_current {
      <span>
        "This has been replaced by "
        <a href={statement_address(last.cover_id, last.stamp.version, last.branch.id)}>
          "version {last.stamp.version}"
        </a>
        "."
      </span>
    } else {
      "This has been replaced by version {published.latest_version}, which doesn't charge this branch."
    }
  </p>
}

view ChargeHistory(history: [Charge], version: Int) {
  <section>
    <h2>"Every version of this charge"</h2>
    <ul class="list versions">
      for charge in history key charge.stamp.version {
        <li>
          <div>
            <a
              href={statement_address(charge.cover_id, charge.stamp.version, charge.branch.id)}
              aria-current={if charge.stamp.version == version { "page" }}
            >
              "Version {charge.stamp.version}"
            </a>
            <small>{locale.date_time(charge.stamp.at)}</small>
          </div>
          if charge.is_current { <span class="badge success">"Current"</span> }
          <span class="number">{money(charge.amount, charge.terms.currency)}</span>
        </li>
      }
    </ul>
  </section>
}
