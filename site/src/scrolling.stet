// A browser scrolls back when the page gets too short for the window, and that would move the board
// under the player's finger. So the workbench keeps as much of its height as the window has
// reached.
import page
import ./game

// This is in pixels.
pub var least_height = 0.0

task follow_scrolling {
  // Another puzzle doesn't inherit the room that was kept for the last one.
  restart on game.place

  if replace(edit @least_height, 0.0) > 0.0 {
    await next_draw()
    measure()
  }

  loop {
    await Window.wait_for(["scroll", "resize"])
    measure()
  }
}

fn measure() {
  (some(whole), some(bench)) = (page.rect("html"), page.rect("#workbench")) else return
  (_, window_height) = Window.size()
  @least_height = if whole.y < 0.0 { min(bench.height, F64(window_height) - bench.y) } else { 0.0 }
}
