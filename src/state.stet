// What the server saves, and the rules that it follows. Rows are held in memory, and each change is
// synced to a log on disk before the reply is sent.
import unicode
import server/members
import server/saved_state
import server/store
import ../share/botany { PlantDetails }
import ../share/records { CoreDetails }
import ./roles { Role }

// A form shows the message that follows each `where`.
pub type UserName = Text
  where not it.is_blank() and it.char_count() <= 100, "Enter a name of up to 100 characters."

pub type Minimum = Int where it >= 1, "Enter a whole number of grains, 1 or more."

pub data Plant { details: PlantDetails, is_in_total: Bool, position: Int }

pub data PlantIndexes { name: store.Index<Text>, tally_key: store.Index<Text> }

pub PlantIndexes is store.Indexes<Text, Plant> {
  fn add_keys(edit self, _id: Text, plant: Plant) {
    @name.add_unique(unicode.name_key(plant.details.name))
    if plant.details.tally_key is some(tally_key) { @tally_key.add_unique(tally_key) }
  }
}

pub data Core { details: CoreDetails }

// Everyone in the lab may see all of these rows.
pub type State {
  // By user id. Show these to others, and not email addresses.
  pub names: store.Table<Text, UserName> = store.Table(),
  pub plants: store.Table<Text, Plant, store.InMemory, PlantIndexes> = store.Table(),
  pub minimum: Minimum = 300,
  pub cores: store.Table<Text, Core> = store.Table(),
}

pub State is store.Tables

pub const database = saved_state.Database<State>.new()

// Users sign in with an email address that they've shown is theirs. Their session is in a cookie.
pub const store_options: saved_state.Options = saved_state.Options {
  members: members.Options {
    token_transport: :cookie,
    names: :confirmed_emails,
    // So that a lab head who leaves can be removed by another.
    top_role: Role.head.rank,
  },
}

pub State is saved_state.Stored {
  keeps_members = true
  keeps_jobs = true
  staff_role = Role.head.rank  // The lowest rank for an export that takes `Staff`.

  // This runs after every change, whichever mutation, job or sign-up made it. If a rule is broken,
  // nothing is saved.
  fn rules(before: State, after: State, edit tx: saved_state.Tx) {
    State { names, plants, minimum, cores } = after
    is_head = tx.role >= Role.head.rank

    only_own_name = names.all_changes(before.names, (member_id, _, _) => member_id == tx.user_id)
    tx.guard_rule("only a lab head can set someone else's name", only_own_name or is_head)

    same_method =
      plants.all_changes(before.plants, (_, _, _) => false) and minimum == before.minimum
    kept_method = tx.keeps_rule(
      "only a lab head changes the plant types or the minimum",
      is_head or same_method,
    )
    proved require kept_method

    same_cores = cores.all_changes(before.cores, (_, _, _) => false)
    kept_cores = tx.keeps_rule("only a lab head changes the cores", is_head or same_cores)
    proved require kept_cores
  }
}
