// The bar at the top, with the road's name and what can be done to the whole project.
import browser
import icons { Icon }
import widgets/menus { Menu, MenuItem }
import ../forms/open_form { OpenDialog }
import ../rules/project_file
import ../forms/road_form { RoadDialog }
import ../diagram/zoom
import ../state/desk
import ../state/screen
import ./lists

type Form = this_road | new_road | saved_road

pub view Masthead() {
  var open: Form? = none

  <header class="masthead">
    <hgroup>
      <p>"Gravel Road Treatment Rules"</p>
      <h1>{desk.road.name}</h1>
    </hgroup>
    <div class="actions">
      <button
        class="ghost icon"
        aria-label="Undo"
        data-tip="Undo"
        disabled={not desk.can_undo}
        on.click={desk.step_back()}
      >
        <Icon name={icons.undo_2}/>
      </button>
      <button
        class="ghost icon"
        aria-label="Redo"
        data-tip="Redo"
        disabled={not desk.can_redo}
        on.click={desk.step_forward()}
      >
        <Icon name={icons.redo_2}/>
      </button>
      <button on.click={@open = :this_road}><Icon name={icons.ruler}/>"Road and gravel"</button>
      <Menu>
        view label() { "Project" <Icon name={icons.chevron_down}/> }
        <MenuItem on.click={@open = :new_road}>"Start a new road"</MenuItem>
        <MenuItem on.click={@open = :saved_road}>"Open a road"</MenuItem>
        <MenuItem on.click={save_to_file()}>"Save to a file"</MenuItem>
        <MenuItem on.click={print()}>"Print the plan"</MenuItem>
      </Menu>
    </div>
  </header>
  if desk.is_unreadable {
    <p class="alert warning unreadable" role="alert">
      "The road that this browser had saved couldn't be read, so this is the example."
    </p>
  }
  match @open {
    some(:this_road) => <RoadDialog is_new={false} on.close={@open = none}/>
    some(:new_road) => <RoadDialog is_new={true} on.close={@open = none}/>
    some(:saved_road) => <OpenDialog on.close={@open = none}/>
    none => {}
  }
}

fn save_to_file() {
  Files.download(File([project_file.write(desk.project)], "{desk.road.name}.json"))
}

action print() {
  skip if running

  zoom.show_all()
  lists.select(:jobs)
  await screen.print()
}
