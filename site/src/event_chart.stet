// The events in order of the company's loss, each as a bar that's divided among the branches.
import ../../src/report { RankedEvent, Report }
import ./figures { EventName, Swatch, amount, percent_of, series }

pub view EventChart(report: Report) {
  live worst = report.events.filter(event => event.is_worst)
  live others = report.events.filter(event => not event.is_worst)

  <ul class="legend" aria-label="Colors of the branches">
    for column, line in report.charges key line.branch.id {
      <li><Swatch column={column}/>{line.branch.name}</li>
    }
  </ul>
  <EventBars report={report} events={@worst} class="ranking worst" aria-label="Worst events"/>
  if not @others.is_empty() {
    <p class="cutoff">"Cutoff: the events below don't count"</p>
    <EventBars report={report} events={@others} class="ranking others" aria-label="Other events"/>
  }
}

view EventBars(report: Report, events: [RankedEvent], ...ol) {
  live largest = report.events.first()?.total else 0

  <ol ...>
    for i, event in events key i {
      is_tied = events.count(other => other.rank == event.rank) > 1
      <li>
        <span class="rank">
          if is_tied { "={event.rank}" } else { "{event.rank}" }
        </span>
        <EventName details={event.details}/>
        <span class="bar">
          for column, loss in event.losses if loss > 0 key column {
            label: Text =
              "{report.charges[column].branch.name}: {amount(loss, report.terms.currency)}"
            <span
              class={series(column)}
              role="img"
              aria-label={label}
              data-tip={label}
              style.width="{percent_of(loss, @largest)}%"
            ></span>
          }
        </span>
        <span class="number">{amount(event.total, report.terms.currency)}</span>
      </li>
    }
  </ol>
}
