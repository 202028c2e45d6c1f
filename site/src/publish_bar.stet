// Says whether the charges below it have been published, and lets the chief modeler do that.
import calls
import locale
import router
import widgets/dialog
import widgets/toasts
import ../../share/comparing { EarlierCover }
import ../../share/worksheet { Branch }
import ../../src/covers { Cover }
import ../../src/publishing { Proposal }
import ../../src/report { Report }
import ./figures { ComparisonLine, money }
import ./layout { FormButtons }

pub view PublishBar(cover: Cover, report: Report, may_publish: Bool) {
  live decision = calls.deciding_on(Proposal {
    sheet: cover.sheet.figures(),
    left_out: cover.left_out,
    earlier: cover.origin.earlier_cover(),
  })

  live is_correction = not cover.versions.is_empty()
  var is_asking = false

  <div class="card row publish-bar">
    <p>
      match cover.standing {
        :unpublished => "These are working figures. Branch heads see nothing until they're published."
        :published(version) => "Branch heads see these figures, as version {version}."
        :edited_since(
          version
        ) => "These are working figures. Branch heads still see version {version}."
      }
    </p>
    if may_publish and cover.standing is not :published(_) {
      <button class="primary end" on.click={@is_asking = true}>
        if @is_correction { "Publish a correction…" } else { "Publish…" }
      </button>
    }
  </div>
  if @is_asking {
    <dialog.Dialog aria-label="Publication" on.close={@is_asking = false}>
      <h2>"Publish version {cover.versions.size + 1}?"</h2>
      <form
        on.submit={
          version = await Server.publishing.publish(cover.id, @decision.seen, form)
          toasts.show("Version {version} is published.", kind: :success)
          router.push("/covers/{cover.id}/versions/{version}")
        }
      >
        <p>"Each branch's heads will see its charge at once. It can't be changed or withdrawn."</p>
        <Receipt report={report} earlier={cover.origin.earlier_cover()}/>
        if cover.origin is :from_unpublished {
          <p class="alert warning no-comparison">
            "The statements will have no comparison, because the earlier cover isn't published."
          </p>
        }
        <MissedPayouts report={report}/>
        if not cover.left_out.is_empty() { <LeftOutWarning left_out={cover.left_out}/> }
        <label>
          if @is_correction {
            "What has changed"
          } else if cover.left_out.is_empty() {
            "Note (optional)"
          } else {
            "Note"
          }
          <textarea name="note" autofocus></textarea>
        </label>
        <small class="muted">"Every branch head can read the note."</small>
        <FormButtons submit="Publish" on.cancel={@is_asking = false}/>
      </form>
    </dialog.Dialog>
  }
}

view LeftOutWarning(left_out: [Branch]) {
  live names = locale.list(left_out.map(branch => branch.name))
  live verb = if left_out.size == 1 { "doesn't" } else { "don't" }

  <p class="alert warning left-out">
    "{@names} {@verb} share this cover, so the rest pay the whole price. Say why in the note."
  </p>
}

// With no retention, any loss at all has a payout, so there's nothing to remark on.
pub view MissedPayouts(report: Report) {
  live missed = report.events.filter(event => event.payout > 0 and not event.is_worst)
  live names = locale.list(@missed.map(event => event.details.name))

  if report.terms.retention == 0 or @missed.is_empty() { return }
  <p class="alert warning missed">
    if @missed.size == 1 {
      "{@names} has a payout but misses the cutoff, so it doesn't count."
    } else {
      "{@names} have payouts but miss the cutoff, so they don't count."
    }
  </p>
}

// Under each charge is the line that its statement will have.
view Receipt(report: Report, earlier: EarlierCover?) {
  live currency = report.terms.currency

  <dl class="receipt">
    for line in report.charges key line.branch.id {
      <div>
        <dt>{line.branch.name}</dt>
        <dd>{money(line.charge, @currency)}</dd>
        if earlier?.compare(line.branch.id, line.charge, @currency) is some(comparison) {
          <dd class="below"><ComparisonLine comparison={comparison} currency={@currency}/></dd>
        }
      </div>
    }
    <div><dt>"Price"</dt><dd>{money(report.terms.price, @currency)}</dd></div>
  </dl>
}
