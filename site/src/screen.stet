// What follows the size of the window, such as which way up the maps are drawn.
import ./art/layout { Sheet }

fn fitting_sheet() -> Sheet {
  (width, height) = Window.size()
  if width < 620 { return :tall }
  if width >= 960 and width * 10 > height * 17 { :long } else { :wide }
}

// Whether this is a phone on its side. counter.css and rack.css have the same query.
pub fn is_sideways() -> Bool {
  Window.matches_media("(width < 960px) and (height <= 520px) and (orientation: landscape)")
}

pub var sheet = fitting_sheet()

task follow_window {
  loop {
    await Window.wait_for(["resize"])
    @sheet = fitting_sheet()
  }
}
