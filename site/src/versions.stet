// What the screens say about a cover's published versions.
import locale
import ../../src/publishing { Stamp, Standing }

pub view StandingBadge(standing: Standing) {
  match standing {
    :unpublished => <span class="badge">"Not published"</span>
    :published(version) => <span class="badge success">"Version {version} published"</span>
    :edited_since(version) => <span class="badge warning">"Edited since version {version}"</span>
  }
}

pub fn statement_address(cover_id: Str, version: Int, branch_id: Str) -> Href {
  "/charges/{cover_id}/{version}/{branch_id}"
}

pub fn byline(stamp: Stamp) -> Text {
  "Version {stamp.version}, published by {stamp.publisher} on {locale.date_time(stamp.at)}"
}

pub view PublisherNote(stamp: Stamp) {
  if not stamp.note.is_blank() { <blockquote class="note">{stamp.note}</blockquote> }
}

pub view VersionList(cover_id: Str, versions: [Stamp]) {
  if versions.is_empty() {
    <p class="empty">"Nothing has been published. The chief modeler does that under Charges."</p>
  }
  <ul class="list versions">
    for place, stamp in versions {
      <li>
        <div>
          <a href="/covers/{cover_id}/versions/{stamp.version}">"Version {stamp.version}"</a>
          <small>"{stamp.publisher}, {locale.date_time(stamp.at)}"</small>
          <PublisherNote stamp={stamp}/>
        </div>
        if place == 0 {
          <span class="badge success">"Current"</span>
        } else {
          <span class="badge">"Replaced"</span>
        }
      </li>
    }
  </ul>
}
