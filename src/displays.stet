// Keeps floor displays up to date. One task draws the board for all of them, and each display's own
// task sends it the latest, so a slow display holds up nobody. But the network can hold many boards
// that were already sent, and a slow display still gets those, however old they are.
import shared_state { SharedState, Visitor }
import tasks
import server/listener
import ./board
import ./state { database }

const redraw_interval = 500ms

// The forecast moves with the clock, and a display that hears nothing knows that it's cut off.
const max_silence = 10s

const frame_drawn = tasks.Notify.new()

pub type Frame { number: Int = 0, text: Frozen<Text> = Frozen.of("") }

pub shared port Screen = SharedState<Frame>

fn Frame.visit_tables(edit self, edit _visitor: Visitor) {}

pub fn new() -> SharedState<Frame> { shared_state.new(Frame {}, Frame.visit_tables) }

// This doesn't wait, so a frame with a higher number never shows an earlier state.
fn draw() -> Text {
  "{board.lines(database.state(), Clock.now()).join("\n")}\nOK\n"
}

pub fn keep_drawing() {
  var drawn_revision = database.state().revision, drawn_at = Clock.monotonic()
  while tasks.sleep(redraw_interval) is :woke {
    revision = database.state().revision
    if revision == drawn_revision and Clock.monotonic() - drawn_at < max_silence { continue }
    drawn_revision = revision
    drawn_at = Clock.monotonic()

    text = Frozen.of(draw())
    shared_state.change(Screen, (frame, tx) => {
      frame = Frame { number: frame.number + 1, text }
      tx.wake_all(frame_drawn)
    })
  }
}

// Sends the board, and then each new one. Anything more that the client sends ends the connection,
// since a reply couldn't be told from a board that was already on its way.
pub fn mirror(edit connection: listener.Connection) {
  var frame = Frame { number: latest_number(), text: Frozen.of(draw()) }
  loop {
    connection.send(frame.text)
    connection.mark_idle()
    line = connection.read_line_or(0, frame_drawn, () => latest_number() > frame.number)
    if line is not none { fail listener.EndReason.too_long }
    frame = shared_state.read(Screen, latest => latest)
  }
}

fn latest_number() -> Int { shared_state.read(Screen, frame => frame.number) }
