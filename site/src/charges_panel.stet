// The charges that a cover's working figures give.
import icons { Icon }
import ../../share/worksheet { Event, Worksheet }
import ../../src/covers { Cover }
import ./publish_bar { MissedPayouts, PublishBar }
import ./report_view { ReportView }

pub view ChargesPanel(cover: Cover, may_publish: Bool) {
  match cover.preview {
    :ready(report) => {
      <PublishBar cover={cover} report={report} may_publish={may_publish}/>
      <MissedPayouts report={report}/>
      <ReportView
        report={report}
        baseline={if cover.standing is :edited_since(_) { cover.baseline } else { none }}
      />
    }
    :blocked(reason) => {
      <div class="empty">
        <Icon name={icons.circle_dashed}/>
        <h2>"There are no charges to publish yet"</h2>
        <p>{reason}</p>
      </div>
      <BlankList sheet={cover.sheet}/>
    }
  }
}

// Says whose losses, and which return periods, are still wanted.
view BlankList(sheet: Worksheet) {
  <ul class="list blanks">
    for column, branch in sheet.branches {
      <Blanks
        title={branch.name}
        waiting={sheet.events.filter(event => event.losses[column] is none)}
      />
    }
    <Blanks
      title="Return periods"
      waiting={sheet.events.filter(event => sheet.lacks_period(event))}
    />
  </ul>
}

view Blanks(title: Str, waiting: [Event]) {
  if waiting.is_empty() { return }
  <li>
    <div>{title}<small>{waiting.map(event => event.details.name).join(" · ")}</small></div>
    <span class="badge warning">{waiting.size.with_noun("blank", "blanks")}</span>
  </li>
}
