// The move that's being suggested, and what became of the latest ones.
import bytes { Bytes }
import ./balance { Balance, Move, Objection }
import ./crew { Name }
import ./rejection { Rejection }

// The board shows this many of each ending, so that withdrawals can't crowd out what was taken.
const endings_kept = 10

pub data Suggestion { id: Int, move: Move }
pub data Taken { suggestion: Suggestion, at: Moment, supervisor: Text }
pub data Withdrawn { suggestion: Suggestion, at: Moment, reason: Objection }

// One move is suggested at a time, since taking it changes which station is slowest.
pub type Suggestions {
  pub readonly open: Suggestion? = none,
  pub readonly taken: List<Taken> = [],
  pub readonly withdrawn: List<Withdrawn> = [],
  last_id: Int = 0,
}
  // The open suggestion is the newest, and isn't one that has ended.
  claim if @open is some(current) { current.id == @last_id }
  claim every it in @taken {
    it.suggestion.id <= @last_id and it.suggestion.id != @open?.id
  }
  claim every it in @withdrawn {
    it.suggestion.id <= @last_id and it.suggestion.id != @open?.id
  }

  claim every method { @reuses_no_id(old self) }

pub Suggestions is Bytes

pub fn Suggestions.new() -> Suggestions { Suggestions {} }

// An ID is never used again, so a suggestion that has ended can't come back.
pub spec fn Suggestions.reuses_no_id(self, was: Suggestions) -> Bool {
  @last_id >= was.last_id and (@open is none or @open == was.open or @last_id > was.last_id)
}

// The open suggestion is sound. If there isn't one, it's because no move is.
pub spec fn Suggestions.is_up_to_date(self, line: Balance) -> Bool {
  match @open {
    some(current) => balance.is_sound(line, current.move)
    none => every move: Move { not balance.is_sound(line, move) }
  }
}

// Withdraws the open suggestion if it's outdated, and makes one if there's none.
pub fn Suggestions.review(edit self, line: Balance, now: Moment) {
  claim @is_up_to_date(line)

  // One that's withdrawn is shown as withdrawn, and none is shown as taken that wasn't.
  claim if old @open is some(was) and @open != was { @withdrawn.last()?.suggestion == was }
  claim @taken == old @taken

  // A new suggestion is the best move that there is.
  claim if @open is some(current) and @open != old @open {
    every other: Move {
      not balance.is_sound(line, other) or not balance.is_better(line, other, current.move)
    }
  }

  // A suggestion stays for exactly as long as it's sound.
  claim if old @open is some(was) { (@open == was) == (line.objection(was.move) is none) }

  if @open is some(suggestion) {
    reason = line.objection(suggestion.move) else return
    @withdrawn = latest(@withdrawn, Withdrawn { suggestion, at: now, reason })
    @open = none
  }

  move = line.best_move() else return
  @last_id += 1
  @open = Suggestion { id: @last_id, move }
}

// Returns the move that a supervisor asks for by accepting a suggestion. Speeds go out of date
// between reviews, so the move is tested again.
pub fn Suggestions.move_to_accept(self, id: Int, line: Balance) -> Move {
  // A suggestion can be accepted exactly when it's open and still sound.
  claim succeeds == (@open is some(it) and it.id == id and line.objection(it.move) is none)
  claim if succeeds { @open?.move == result and balance.is_possible(line, result) }

  if @taken.any(it => it.suggestion.id == id) { fail Rejection.taken }
  if @open is some(it) and it.id == id and line.objection(it.move) is none { return it.move }
  fail if 1 <= id <= @last_id { Rejection.outdated } else { Rejection.missing }
}

// If this move is the suggested one, the suggestion is taken, whether or not it was accepted by ID.
pub fn Suggestions.record_move(edit self, operator: Name, to: Name, supervisor: Str, now: Moment) {
  claim if old @open is some(was) and was.move.operator == operator and was.move.to == to {
    @open is none and @taken.last()?.suggestion == was
  } else {
    identical(self, old self)
  }

  suggestion = @open else return
  if suggestion.move.operator != operator or suggestion.move.to != to { return }
  @taken = latest(@taken, Taken { suggestion, at: now, supervisor })
  @open = none
}

fn latest<T: Copy>(earlier: [T], take newest: T) -> List<T> {
  var kept = copy earlier.last_items(endings_kept - 1)
  kept.push(newest)
  kept
}
