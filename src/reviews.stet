// Each command reviews the open suggestion. But while nobody reports anything, timings go out of
// date and planned bundles become expected or late, so this task reviews it by the clock.
import tasks
import server/rules
import ./state { database }

const review_interval = 10s

pub fn keep_reviewing() {
  while tasks.sleep(review_interval) is :woke {
    if not database.state().needs_review(Clock.now()) { continue }
    database.change(rules.no_caller(), (state, tx) => state.review(tx.now)) catch e {
      Log.line("can't save a review of the suggestion, and will try again: {e}")
    }
  }
}
