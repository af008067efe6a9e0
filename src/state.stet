// What the server saves, and the rules that it follows. Rows are held in memory, and each change is
// synced to a log on disk before the reply is sent.
import server/members
import server/saved_state
import server/store
import ../share/condition { Condition }
import ../share/parts { PerPart }
import ./roles { Role }

// A form shows the message that follows each `where`.
pub type UserName = Text
  where not it.is_blank() and it.char_count() <= 100, "Enter a name of up to 100 characters."

pub type ModelName = Text
  where not it.is_blank() and it.char_count() <= 60, "Enter a name of up to 60 characters."

pub type PartType = Text
  where not it.is_blank() and it.char_count() <= 60, "Enter a type of up to 60 characters."

// Two models share a part if they have the same type of it.
pub data Model { name: ModelName, types: PerPart<PartType> }

pub type Serial = Text
  where not it.is_blank() and it.char_count() <= 40, "Enter a serial number of up to 40 characters."

pub type Crate = Text
  where not it.is_blank() and it.char_count() <= 40, "Name the crate, in up to 40 characters."

pub type Note = Text where it.char_count() <= 500, "Keep the note to 500 characters."

pub data Laptop { serial: Serial, model_id: Text, crate: Crate, condition: Condition, note: Note }

pub data LaptopIndexes { serial: store.Index<Text>, model: store.Index<Text> }

pub LaptopIndexes is store.Indexes<Int, Laptop> {
  fn add_keys(edit self, _id: Int, laptop: Laptop) {
    @serial.add_unique(laptop.serial)
    @model.add(laptop.model_id)
  }
}

// Everyone at the depot works on the same stock, so anyone who is signed in may see all of this.
pub type State {
  // By user id. Show these to others, and not email addresses.
  pub names: store.Table<Text, UserName> = store.Table(),
  pub models: store.Table<Text, Model> = store.Table(),  // by id

  // By id. Ids count up as laptops arrive, and none is used again.
  pub laptops: store.Table<Int, Laptop, store.InMemory, LaptopIndexes> = store.Table(),
  pub last_laptop_id: Int = 0,
}

pub State is store.Tables

pub const database = saved_state.Database<State>.new()

// Users sign in with an email address that they've shown is theirs. Their session is in a cookie.
pub const store_options: saved_state.Options = saved_state.Options {
  members: members.Options {
    token_transport: :cookie,
    names: :confirmed_emails,
    // So that an admin who leaves can be removed by another. Any admin can then demote or disable
    // the rest, so say that in your README.
    top_role: Role.admin.rank(),
  },
}

pub State is saved_state.Stored {
  keeps_members = true
  keeps_jobs = true
  staff_role = Role.engineer.rank()  // The lowest rank for an export that takes `Staff`.

  // This runs after every change, whichever mutation, job or sign-up made it. If a rule is broken,
  // nothing is saved.
  fn rules(before: State, after: State, edit tx: saved_state.Tx) {
    State { names, models, laptops: _, last_laptop_id: _ } = after
    is_engineer = tx.role >= Role.engineer.rank()

    only_own_name = names.all_changes(before.names, (member_id, _, _) => member_id == tx.user_id)
    tx.guard_rule("only an engineer can set someone else's name", only_own_name or is_engineer)

    same_models = models.all_changes(before.models, (_, _, _) => false)
    kept_models =
      tx.keeps_rule("only an engineer can change the models", same_models or is_engineer)
    proved require kept_models
  }

  // These are also tested on all the rows that a new release finds.
  fn invariants(before: State, after: State, edit checks: saved_state.Checks) {
    State { models, laptops, .. } = after
    has_model = laptops.all_new_values(
      before.laptops,
      laptop => laptop.model_id,
      id => models.has(id),
    )
      and models.all_changes(
        before.models,
        (id, _, _) => models.has(id) or laptops.count_by(it => it.model, id) == 0,
      )
    kept_has_model = checks.keeps_rule("every laptop's model is listed", has_model)
    proved require kept_has_model
  }
}
