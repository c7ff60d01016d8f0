// What the screen shows, and what each key does.
import extra/term_ui as ui
import ./board
import ./scene { Scene }

const beat = 400ms

// This runs again after every key or timer, so change the state only inside a handler.
pub fn show(edit beats: Size) {
  if ui.every("lava", beat) { beats += 1 }
  ui.canvas((edit frame) => frame.put_frame(0, 0, board.draw(Scene {}, beats)))
  if ui.is_pressed(:char('q')) { ui.quit() }
}
