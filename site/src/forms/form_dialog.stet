// What all of the forms that change the road have in common.
import widgets/dialog
import ../rules/mistake { Mistake }
import ../state/desk

// A form does all of its saving inside `attempt`.
pub helper submission() {
  var changes_seen = desk.outside_changes
  pub var mistakes = List<Text>()

  // Runs `save`, unless another tab has changed the road, and keeps any mistake to be shown.
  pub fn attempt(save: fn() fails Mistake) {
    @mistakes = []
    {
      warn_if_stale()
      save()
    } catch found {
      @mistakes = [found.text]
    }
  }

  pub fn show(found: List<Text>) { @mistakes = found }

  // This fails only once for each change, so that what was typed can still be saved.
  fn warn_if_stale() fails Mistake {
    if @changes_seen == desk.outside_changes { return }
    @changes_seen = desk.outside_changes
    fail Mistake {
      text: "Another tab has changed the road, “{desk.road.name}”, since this form was opened. Saving could undo that, or put this on the wrong road. To save anyway, press the button again.",
    }
  }
}

// Draws the form's mistakes between its fields and its buttons.
pub view FormDialog(
  title: Str,
  submitted: submission,
  children: view(),
  buttons: view(),
  on.submit,
  on.close,
  alert: view(List<Text>) = view(mistakes) { <Alert text={mistakes.join(" ")}/> },
) {
  <dialog.AlertDialog aria-label={title} on.close={on.close()}>
    <form on.submit={on.submit()}>
      <h2>{title}</h2>
      children()
      if not submitted.mistakes.is_empty() { alert(submitted.mistakes) }
      <footer>buttons()</footer>
    </form>
  </dialog.AlertDialog>
}

pub view Alert(text: Str) { <p class="alert danger" role="alert">{text}</p> }
