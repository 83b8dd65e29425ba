// The saved data, and the rules that every change to it has to follow.
import server/saved_state
import server/store
import ./bundles { Bundle, BundleNumber, Shirts }
import ./crew { Crew }
import ./rejection { Rejection }

const max_open_bundles = 1_000

pub type State {
  pub readonly open: store.Table<BundleNumber, Bundle> = store.Table(max_rows: max_open_bundles),
  pub crew: Crew = Crew.new(),
}

pub State is store.Tables

pub const database = saved_state.Database<State>.new()

pub fn State.new() -> State { State {} }

pub State is saved_state.Stored {
  // This runs after every change, and nothing is saved if a rule is broken.
  fn rules(_before: State, _after: State, edit _tx: saved_state.Tx) {}
}

// ## Bundles

pub fn State.cut(edit self, number: BundleNumber, size: Shirts) {
  if @open.has(number) { fail Rejection.exists }
  if @open.size() >= max_open_bundles { fail Rejection.full }
  @open.insert(number, Bundle(size))
}
