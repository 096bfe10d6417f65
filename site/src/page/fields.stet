// Moving from one field to another.
import icons { Icon }
import ../hunt/records { FieldNumber, last_field }
import ./activities
import ./night
import ./pointing

// Whatever is under way refers to the old field's galaxies, so it all ends first.
fn step(by: Int) {
  number = FieldNumber.of(night.field_number + by) else return
  activities.end_all()
  pointing.start_over()
  night.open(number)
}

pub view FieldPicker() {
  <nav class="field-picker" aria-label="Fields">
    <button
      class="icon ghost small"
      aria-label="Previous field"
      disabled={night.field_number == 1}
      on.click={step(-1)}
    >
      <Icon name={icons.chevron_left}/>
    </button>
    <span>"Field {night.field_number}"</span>
    <button
      class="icon ghost small"
      aria-label="Next field"
      disabled={night.field_number == last_field}
      on.click={step(1)}
    >
      <Icon name={icons.chevron_right}/>
    </button>
  </nav>
}

pub view Onward() {
  if night.is_complete and night.field_number < last_field {
    <button class="primary" on.click={step(1)}>"Go on to field {night.field_number + 1}"</button>
  }
}
