// A field for a magnitude. One that's tied straight to a number would drop text that it can't read
// at the next click, even a click on "Keep editing".
import browser
import editing { Draft }
import ../rules/magnitude { Magnitude }

const rule = "Give a number from -2 to 22, with at most two decimals."

pub view MagnitudeField(edit magnitude: Magnitude?, ...input) {
  var typed = Draft.of(@magnitude)

  fn read_text(target: EventTarget?) {
    @magnitude = @typed.value()

    // Text that can't be read stops the form from being saved.
    is_unreadable = @magnitude is none and not @typed.text().is_blank()
    field = target?.as<HTMLInputElement>() else panic("only the field has this handler")
    field.set_custom_validity(if is_unreadable { rule } else { "" })
  }

  <input
    inputmode="decimal"
    value={edit @typed}
    on.input={read_text(browser.event_of(event.handle)?.target)}
    ...
  />
}
