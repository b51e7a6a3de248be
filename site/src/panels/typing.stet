// What every number's field does while it's typed in. The plan follows each key, since one that
// waited for the focus to leave would move the page under the next click.
import widgets/toasts
import ../state/desk
import ../state/history

// `before` is the figure that the plan goes back to while the text isn't a valid one.
data Edit<T> { text: Text, before: T }

// `read` gives none for text that's refused, and `refusal` then says what's allowed.
pub helper typing<T: Copy + Owned>(saved: T, read: fn(Str) -> T?, refusal: Str, on.change: T) {
  var editing: Edit<T>? = none

  // This is none while the field should show the saved figure.
  pub live text = @editing?.text

  task follow_the_plan {
    run while not history.is_typing

    @editing = none
  }

  pub fn take_text(typed: Str) {
    before = if @editing is some(begun) { begun.before } else { saved }
    @editing = Edit { text: typed, before }
    desk.take_key(() => on.change(read(typed) else before))
  }

  pub fn finish() {
    if @editing is some(left) and read(left.text) is none { toasts.show(refusal, kind: :warning) }
    @editing = none
    desk.end_typing()
  }
}
