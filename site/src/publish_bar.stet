// Says whether the charges below it have been published, and lets the chief modeler do that.
import calls
import router
import widgets/dialog
import widgets/toasts
import ../../src/covers { Cover }
import ../../src/publishing
import ../../src/report { Report }
import ./figures { money }
import ./layout { FormButtons }

pub view PublishBar(cover: Cover, report: Report, may_publish: Bool) {
  live decision = calls.deciding_on(cover.sheet)
  live is_correction = not cover.versions.is_empty()
  var is_asking = false

  <div class="card row publish-bar">
    <p>
      match cover.standing {
        :unpublished => "These are working figures. Branch heads see nothing until they're published."
        :published(version) => "Branch heads see these figures, as version {version}."
        :edited_since(
          version
        ) => "These are working figures. Branch heads still see version {version}."
      }
    </p>
    if may_publish and cover.standing is not :published(_) {
      <button class="primary end" on.click={@is_asking = true}>
        if @is_correction { "Publish a correction…" } else { "Publish…" }
      </button>
    }
  </div>
  if @is_asking {
    <dialog.Dialog aria-label="Publication" on.close={@is_asking = false}>
      <h2>"Publish version {cover.versions.size + 1}?"</h2>
      <form
        on.submit={
          version = await Server.publishing.publish(cover.id, @decision.seen, form)
          toasts.show("Version {version} is published.", kind: :success)
          router.push("/covers/{cover.id}/versions/{version}")
        }
      >
        <p>"Each branch's heads will see its charge at once. It can't be changed or withdrawn."</p>
        <Receipt report={report}/>
        <label>
          if @is_correction { "What has changed" } else { "Note (optional)" }
          <textarea name="note" autofocus></textarea>
        </label>
        <small class="muted">"Every branch head can read the note."</small>
        <FormButtons submit="Publish" on.cancel={@is_asking = false}/>
      </form>
    </dialog.Dialog>
  }
}

view Receipt(report: Report) {
  <dl class="receipt">
    for line in report.charges key line.branch.id {
      <div><dt>{line.branch.name}</dt><dd>{money(line.charge, report.terms.currency)}</dd></div>
    }
    <div><dt>"Price"</dt><dd>{money(report.terms.price, report.terms.currency)}</dd></div>
  </dl>
}
