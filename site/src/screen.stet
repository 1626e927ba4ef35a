// Which way up the maps are drawn, which follows the width of the window.
import ./art/layout { Sheet }

fn fitting_sheet() -> Sheet {
  if Window.size().0 < 620 { :tall } else { :wide }
}

pub var sheet = fitting_sheet()

task follow_window {
  loop {
    await Window.wait_for(["resize"])
    @sheet = fitting_sheet()
  }
}
