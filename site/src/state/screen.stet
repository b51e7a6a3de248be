// Whether the window has room for the clauses beside the diagram, and whether it's being printed.
import browser

const wide_screen = "(width >= 1240px)"

pub var is_wide = Window.matches_media(wide_screen)

task follow_the_window {
  loop {
    await Window.wait_for(["resize"])
    @is_wide = Window.matches_media(wide_screen)
  }
}

pub var is_printing = false

task follow_the_printer {
  window.on_beforeprint(_ => @is_printing = true)
  window.on_afterprint(_ => @is_printing = false)
  window.match_media("print").on_change(query => @is_printing = query.matches)
  await sleep(forever)
}

// When the page itself asks to print, the browser's notice comes too late for it to draw again. So
// the diagram and the tables get one ahead of time.
pub fn print() {
  _ = await window.dispatch_event(browser.Event("beforeprint"))
  await next_draw()
  Window.print()
}
