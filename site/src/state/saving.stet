// Keeps the project in the browser, where all of its tabs share it.
import storage
import ../rules/example { example_project }
import ../rules/project { Project }

const slot_name = "gravel-road"

pub helper saved_project(on.outside_change) {
  // A browser may still have a road in `:local`, which stands in until the next change is saved.
  live local = storage.slot(slot_name, example_project())

  // Only `:unsent` outlasts a killed browser.
  live slot =
    storage.slot(slot_name, @local.value, area: :unsent, on.outside_change: on.outside_change())

  pub live project = @slot.value
  pub live is_unreadable = @slot.is_unreadable or (@slot.found is none and @local.is_unreadable)

  // Returns the project as it was before.
  pub fn change(make_change: pure fn(edit Project)) -> Project {
    @slot.change(it => {
      unchanged = copy it
      make_change(edit it)
      unchanged
    })
  }

  pub fn set(replacement: Project) { @slot.set(replacement) }
}
