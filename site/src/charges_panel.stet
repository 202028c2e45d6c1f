// The charges that a cover's working figures give.
import icons { Icon }
import ../../share/worksheet { Worksheet }
import ../../src/covers { Cover }
import ./report_view { ReportView }

pub view ChargesPanel(cover: Cover) {
  match cover.preview {
    :ready(report) => <ReportView report={report}/>
    :blocked(reason) => {
      <div class="empty">
        <Icon name={icons.circle_dashed}/>
        <h2>"There are no charges yet"</h2>
        <p>{reason}</p>
      </div>
      <BlankList sheet={cover.sheet}/>
    }
  }
}

// Says whose losses are still wanted.
view BlankList(sheet: Worksheet) {
  <ul class="list blanks">
    for column, branch in sheet.branches {
      waiting = sheet.events.filter(event => event.losses[column] is none)
      if waiting.is_empty() { continue }
      <li>
        <div>
          {branch.name}<small>{waiting.map(event => event.details.name).join(" · ")}</small>
        </div>
        <span class="badge warning">{waiting.size.with_noun("blank", "blanks")}</span>
      </li>
    }
  </ul>
}
