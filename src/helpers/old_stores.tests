// Runs a scene on a store that an earlier build saved, with data that today's rules would refuse.
import server/scenarios { anonymous, checkpoint }
import ../main { play_on }
import ../reset
import ./users { mailed_code }

const duplicates_snapshot: [u8] = embed "../../test/old_stores/duplicate_covers/state.0"
const duplicates_log: [u8] = embed "../../test/old_stores/duplicate_covers/state.1"
const duplicates_end: [u8] = embed "../../test/old_stores/duplicate_covers/state.end"

// The build of commit 93c1ebc saved this.
// - The branches are North, South and West. hana and noor head North, and hana is a modeler too.
// - Two covers are named Quake 2027. Each costs $1,000, leaves out West, and was published with no
//   note. In its one event, Alder, the first has North 60 and South 40, and the second 10 and 90.
// - The modeler mo typed North's losses, and nia typed South's. mo then took the name nia.
pub fn play_on_old_duplicate_covers(scene: fn()) {
  play_on_store(
    duplicates_snapshot,
    duplicates_log,
    duplicates_end,
    ["admin", "hana", "noor"],
    scene,
  )
}

const spaces_snapshot: [u8] = embed "../../test/old_stores/doubled_spaces/state.0"
const spaces_log: [u8] = embed "../../test/old_stores/doubled_spaces/state.1"
const spaces_end: [u8] = embed "../../test/old_stores/doubled_spaces/state.end"

// The build of commit b735ee8 saved this. Its only person is admin.
// - The branches are North, Bay Area, and Bay Area again with two spaces.
// - Quake 2027 is published, with charges of $600, $400 and $0. So is Quake 2028, which was started
//   from it, with $540, $360 and $300, and whose comparison names no version.
// - The newest cover is Quake 2027 again with two spaces, and isn't published. Its events are San
//   Andreas, and the same with two spaces.
pub fn play_on_old_doubled_spaces(scene: fn()) {
  play_on_store(spaces_snapshot, spaces_log, spaces_end, ["admin"], scene)
}

fn play_on_store(snapshot: [u8], log: [u8], end: [u8], people: [Str], scene: fn()) {
  files: [(Str, [u8])] = [
    ("data/state.0", snapshot),
    ("data/state.1", log),
    ("data/state.end", end),
  ]

  play_on(files, () => {
    // A scene hashes passwords in its own way, so the saved ones don't work in it.
    for name in people {
      since = checkpoint()
      anonymous().send(Server.reset.send_link("{name}@example.com"))
      anonymous().send(Server.reset.set_password(mailed_code(name, since), "a-password"))
    }

    scene()
  })
}
