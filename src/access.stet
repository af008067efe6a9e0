// Who may see and do what. Everyone who is signed in works at the depot, and may read all of its
// stock. An export that's only for engineers takes `Staff`.
import calls
import ./state { Laptop, Model, State }

pub fn model(db: State, id: Str) -> Model {
  db.models.get(id) else fail calls.not_found("That model is no longer listed.")
}

pub fn laptop(db: State, id: Int) -> Laptop {
  db.laptops.get(id) else fail calls.not_found("That laptop isn't in the depot's records.")
}
