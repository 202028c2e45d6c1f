// A made-up insurer's cover, for trying the app on a server that has nothing in it yet.
import calls
import server/backend { Tx, User }
import ../share/worksheet { EventDetails, Magnitude, Name, Terms }
import ./access
import ./state { SavedBranch, SavedCover, SavedEvent, State, sealed }

const branch_names: List<Name> = [
  "Bay Area", "Los Angeles", "San Diego", "Northwest", "Mountain", "Midwest",
]

// The losses are in millions. Puente Hills and Hayward are tied for fourth, which is the cutoff.
const earthquakes: List<(Name, Magnitude, List<u16>)> = [
  ("San Andreas, north", 7.9, [412, 6, 0, 14, 8, 0]),
  ("San Andreas, south", 7.8, [18, 365, 74, 0, 23, 0]),
  ("Cascadia megathrust", 9.0, [46, 0, 0, 468, 21, 0]),
  ("Hayward", 7.0, [296, 0, 0, 3, 6, 0]),
  ("Puente Hills", 7.1, [0, 271, 32, 0, 2, 0]),
  ("New Madrid", 7.7, [0, 0, 0, 0, 4, 238]),
  ("Seattle Fault", 7.2, [0, 0, 0, 196, 5, 0]),
  ("Wasatch Front", 7.0, [0, 0, 0, 2, 154, 0]),
  ("Rose Canyon", 6.9, [0, 19, 122, 0, 0, 0]),
  ("Wabash Valley", 7.1, [0, 0, 0, 0, 0, 67]),
]

// Returns the cover's id.
export mutation load(user: User, edit db: State, edit tx: Tx) -> Text {
  access.permit(user, :set_up)
  if db.branches.size() > 0 {
    fail calls.invalid("The sample can't be loaded once there are branches.")
  }

  var branch_ids = List<Text>()
  for name in branch_names {
    branch_id = tx.new_id()
    db.branches.insert(branch_id, SavedBranch { name })
    branch_ids.push(branch_id)
  }

  id = tx.new_id()
  terms = Terms {
    name: "Sample earthquake cover",
    currency: :usd,
    price: 18_500_000,
    worst_count: 4,
  }

  db.covers.insert(id, sealed(SavedCover { terms, branch_ids }))
  for (name, magnitude, millions) in earthquakes {
    var event = SavedEvent { details: EventDetails { name, magnitude } }
    for column, branch_id in branch_ids {
      event.losses[branch_id] = Int(millions[column]) * 1_000_000
    }

    db.events.insert((id, tx.new_id()), sealed(event))
  }

  id
}
