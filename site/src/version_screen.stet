// One published version, with every branch's figures. It's for modelers.
import icons { Icon }
import ../../src/publishing
import ./figures { policy_text }
import ./layout { Shell }
import ./report_view { ReportView }
import ./spreadsheet
import ./versions { PublisherNote, byline }

view VersionScreen(id: Text, version: Int) at "/covers/{id}/versions/{version}" in Shell {
  live published = await Server.publishing.open(id, version)
  live name = @published.report.terms.name

  <title>"{@name}, version {version}"</title>
  <header>
    <hgroup>
      <h1>{@name}</h1>
      <p>{byline(@published.stamp)}</p>
      if not @published.report.terms.is_plain() { <p>{policy_text(@published.report.terms)}</p> }
    </hgroup>
    <a class="button ghost" href="/covers/{id}?tab=published">"All versions"</a>
    <button on.click={spreadsheet.download(@published.report, version)}>
      <Icon name={icons.download}/>"Download CSV"
    </button>
    <button on.click={Window.print()}><Icon name={icons.printer}/>"Print"</button>
  </header>
  if version < @published.latest_version {
    <p class="alert warning">
      <span>
        "This has been replaced by "
        <a href="/covers/{id}/versions/{@published.latest_version}">
          "version {@published.latest_version}"
        </a>
        "."
      </span>
    </p>
  }
  <PublisherNote stamp={@published.stamp}/>
  <ReportView
    report={@published.report}
    baseline={@published.baseline}
    published_as={(id, version)}
  />
}
