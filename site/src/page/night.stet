// Tonight's field, and the stargazer's logbook for it.
import ../hunt/field { Field }
import ../hunt/logbook { Link, Logbook, Verdict }

pub var field_number = 1
pub live field = Field.of(@field_number)
pub var logbook = Logbook()

pub fn enter(link: Link) -> Verdict { @logbook.enter(link) }
