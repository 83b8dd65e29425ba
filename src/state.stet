// The saved data, and the rules that every change to it has to follow. Its methods are in the
// parts, by subject, and state/invariants.stet defines what's proved of it between changes.
part state/invariants, state/reports, state/planning, state/staffing, state/moves

import server/saved_state
import server/store
import ./balance { Balance, Move }
import ./bundles { Bundle, BundleNumber, Hand, Place, Shirts, Tally }
import ./crew { Crew, Name, Operator }
import ./cutting { Batch, Plan }
import ./rejection { Rejection }
import ./speeds { Histories, History, Speeds, Timing }
import ./stations { Station }
import ./suggestions { Suggestions }

const max_open_bundles = 1_000

pub data ByHand { operator: store.Index<Text>, machine: store.Index<Text> }

// No change may leave an operator or a machine with two bundles.
pub ByHand is store.Indexes<BundleNumber, Bundle> {
  fn add_keys(edit self, _number: BundleNumber, bundle: Bundle) {
    claim every name: Text {
      @operator.has(name)
        == ((old @operator).has(name) or any hand in bundle.hands() { hand.operator == name })
    }

    claim every name: Text {
      @machine.has(name)
        == ((old @machine).has(name) or any hand in bundle.hands() { hand.machine == name })
    }

    for hand in bundle.hands() {
      @operator.add_unique(hand.operator)
      @machine.add_unique(hand.machine)
    }
  }
}

pub type OpenBundles = store.Table<BundleNumber, Bundle, store.InMemory, ByHand>

pub type State {
  // The bundles that are on the line.
  pub readonly open: OpenBundles = store.Table(max_rows: max_open_bundles),
  // Those that have left it. They're kept so that a number never stands for two bundles.
  closed: store.Table<BundleNumber, Bundle> = store.Table(),
  closed_tally: Tally = Tally {},
  pub readonly pieces_cut: Int = 0,
  pub crew: Crew = Crew.new(),
  pub readonly revision: Int = 0,  // It counts the changes, so that displays can tell there's news.
  pub readonly suggestions: Suggestions = Suggestions.new(),
  histories: Histories = store.Table(),
  // The bundles that have yet to be cut. Only CUT puts one on the line.
  pub readonly planned: Plan = store.Table(max_rows: cutting.max_planned),
}

pub State is store.Tables

pub const database = saved_state.Database<State>.new()

pub fn State.new() -> State { State {} }

pub State is saved_state.Stored {
  fn add_to_change(_before: State, edit after: State, edit _tx: saved_state.Tx) {
    after.revision += 1
  }

  // This runs after every change, and nothing is saved if a rule is broken.
  fn rules(before: State, after: State, edit tx: saved_state.Tx) {
    on_line = after.open.total_change(before.open, bundle => bundle.pieces_counted())
    off_line = after.closed_tally.total() - before.closed_tally.total()
    is_counted = on_line + off_line == after.pieces_cut - before.pieces_cut
    tx.guard_rule("every piece that was cut is accounted for", is_counted)

    is_fixed = after.closed.all_old_rows(before.closed, _ => false)
    tx.guard_rule("a bundle that has left the line never changes", is_fixed)

    is_possible =
      after.suggestions.open.map(it => after.can_seat(it.move.operator, it.move.to)) else true
    tx.guard_rule("a suggestion uses a trained operator and a free machine", is_possible)

    // These never run. They're proved for every change, including any that's added later.
    if not tx.skips_proof {
      proved require after.keeps_rules(before)
      proved require if before.adds_up() { is_counted and is_fixed }
      proved require if after.suggestions.open is some(it) { after.can_be_made(it.move) }
      proved require after.is_reviewed(tx.now)
    }
  }
}
