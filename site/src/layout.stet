// The part of the page's layout that a style sheet can't do. The rest is in app.css.

// Beside the board, the panel may have been scrolled past Release. app.css puts it there in every
// landscape window from 35rem wide, so the test here has to cover those. This waits for a frame,
// since a reload first puts the page back where it was.
pub action scroll_to_start() {
  restart if running

  _ = await Window.next_frame()
  if Window.matches_media("(orientation: landscape)") { Window.scroll("html", 0, 0) }
}
