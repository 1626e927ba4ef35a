// The day's state, and everything that a person can do to change it.
import ./rules/cafe { Cafe }
import ./rules/lives { Life }

pub var cafe = Cafe()

// The life that's in the window.
pub var visiting = Life.town

pub fn visit(life: Life) { @visiting = life }
