// Tonight's field.
import ../hunt/field { Field }

pub var field_number = 1
pub live field = Field.of(@field_number)
