// What the stargazer has chosen to see.
import ../sky/galaxy { Glare }

// She can hide the marks to enjoy the sky. They come back when she next needs them.
pub var shows_marks = true

pub fn toggle_marks() { @shows_marks = not @shows_marks }

pub fn show_marks() { @shows_marks = true }

// Unlike the marks, this stays as she leaves it.
pub var glare = Glare.shown

pub fn toggle_glare() { @glare = @glare.opposite() }
