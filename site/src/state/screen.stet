// Whether the window has room for the clauses beside the diagram.

const wide_screen = "(width >= 1240px)"

pub var is_wide = Window.matches_media(wide_screen)

task follow_the_window {
  loop {
    await Window.wait_for(["resize"])
    @is_wide = Window.matches_media(wide_screen)
  }
}
