// Keeps the year on show in view, in a box that scrolls sideways. It moves only that box, whereas
// `Window.scroll_into_view` would scroll the page to it too.
import page
import ../state

// `id` is the box's. The others are selectors within it: of what starts at its left end, of the
// year, and of any column that stays in place and covers the rest.
pub view YearInView(id: Str, start: Str, year: Str, pinned: Str? = none) {
  var window_width = Window.size().0

  task follow_the_window {
    loop {
      await Window.wait_for(["resize"])
      @window_width = Window.size().0
    }
  }

  task follow_the_year {
    restart on state.year, state.last_year, @window_width

    await next_draw()
    box = page.rect("#{id}") else return
    first = page.rect("#{id} {start}") else return
    shown = page.rect("#{id} {year}") else return
    covered = if pinned is some(column) { page.rect("#{id} {column}")?.width else 0.0 } else { 0.0 }
    if box.x + covered <= shown.x and shown.x + shown.width <= box.x + box.width { return }

    // In the middle, it has the years on both sides of it in view too.
    left = shown.x - first.x + (shown.width - covered - box.width) / 2.0
    Window.scroll(id, left.to_int_clamped(), 0)
  }
}
