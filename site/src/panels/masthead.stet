// The bar at the top, with the road's name and what can be done to the whole project.
import icons { Icon }
import widgets/menus { Menu, MenuItem }
import ../forms/road_form { RoadDialog }
import ../state/desk

type Form = this_road | new_road

pub view Masthead() {
  var open: Form? = none

  <header class="masthead">
    <hgroup>
      <p>"Gravel Road Treatment Rules"</p>
      <h1>{desk.road.name}</h1>
    </hgroup>
    <div class="actions">
      <button
        class="ghost icon"
        aria-label="Undo"
        data-tip="Undo"
        disabled={not desk.can_undo}
        on.click={desk.step_back()}
      >
        <Icon name={icons.undo_2}/>
      </button>
      <button
        class="ghost icon"
        aria-label="Redo"
        data-tip="Redo"
        disabled={not desk.can_redo}
        on.click={desk.step_forward()}
      >
        <Icon name={icons.redo_2}/>
      </button>
      <button on.click={@open = :this_road}><Icon name={icons.ruler}/>"Road and gravel"</button>
      <Menu>
        view label() { "Project" <Icon name={icons.chevron_down}/> }
        <MenuItem on.click={@open = :new_road}>"Start a new road"</MenuItem>
      </Menu>
    </div>
  </header>
  if @open is some(which) { <RoadDialog is_new={which == :new_road} on.close={@open = none}/> }
}
