import server/scenarios { anonymous, checkpoint }
import ./account { mailed_code }
import ./main { play_on }
import ./reset

const old_snapshot: [u8] = embed "../test/old_data/state.0"
const old_log: [u8] = embed "../test/old_data/state.1"
const old_end: [u8] = embed "../test/old_data/state.end"

// Runs a scene on data that the build of commit 93c1ebc saved, and that today's rules would refuse.
// - The branches are North, South and West. hana and noor head North, and hana is a modeler too.
// - Two covers are named Quake 2027. Each costs $1,000, leaves out West, and was published with no
//   note. In its one event, Alder, the first has North 60 and South 40, and the second 10 and 90.
// - The modeler mo typed North's losses, and nia typed South's. mo then took the name nia.
pub fn play_on_old_data(scene: fn()) {
  files: [(Str, [u8])] = [
    ("data/state.0", old_snapshot),
    ("data/state.1", old_log),
    ("data/state.end", old_end),
  ]

  play_on(files, () => {
    // A scene hashes passwords in its own way, so the saved ones don't work in it.
    for name in ["admin", "hana", "noor"] {
      since = checkpoint()
      anonymous().send(Server.reset.send_link("{name}@example.com"))
      anonymous().send(Server.reset.set_password(mailed_code(name, since), "a-password"))
    }

    scene()
  })
}
