// The charges that a cover's working figures give.
import icons { Icon }
import ../../share/worksheet { Worksheet }
import ../../src/covers { Cover }
import ./publish_bar { PublishBar }
import ./report_view { ReportView }

pub view ChargesPanel(cover: Cover, may_publish: Bool) {
  match cover.preview {
    :ready(report) => {
      <PublishBar cover={cover} report={report} may_publish={may_publish}/>
      <ReportView
        report={report}
        baseline={if cover.standing is :edited_since(_) { cover.baseline } else { none }}
      />
    }
    :blocked(reason) => {
      <div class="empty">
        <Icon name={icons.circle_dashed}/>
        <h2>"There are no charges to publish yet"</h2>
        <p>{reason}</p>
      </div>
      <BlankList sheet={cover.sheet}/>
    }
  }
}

// Says whose losses are still wanted.
view BlankList(sheet: Worksheet) {
  <ul class="list blanks">
    for column, branch in sheet.branches {
      waiting = sheet.events.filter(event => event.losses[column] is none)
      if waiting.is_empty() { continue }
      <li>
        <div>
          {branch.name}<small>{waiting.map(event => event.details.name).join(" · ")}</small>
        </div>
        <span class="badge warning">{waiting.size.with_noun("blank", "blanks")}</span>
      </li>
    }
  </ul>
}
