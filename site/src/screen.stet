// Which way up the maps are drawn, which follows the size of the window.
import ./art/layout { Sheet }

fn fitting_sheet() -> Sheet {
  (width, height) = Window.size()
  if width < 620 { return :tall }
  if width >= 960 and width * 10 > height * 17 { :long } else { :wide }
}

pub var sheet = fitting_sheet()

task follow_window {
  loop {
    await Window.wait_for(["resize"])
    @sheet = fitting_sheet()
  }
}
