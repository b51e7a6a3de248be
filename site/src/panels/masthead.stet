// The bar at the top, with the road's name and what can be done to the whole project.
import icons { Icon }
import ../state/desk

pub view Masthead() {
  <header class="masthead">
    <hgroup>
      <p>"Gravel Road Treatment Rules"</p>
      <h1>{desk.road.name}</h1>
    </hgroup>
    <div class="actions">
      <button
        class="ghost icon"
        aria-label="Undo"
        data-tip="Undo"
        disabled={not desk.can_undo}
        on.click={desk.step_back()}
      >
        <Icon name={icons.undo_2}/>
      </button>
      <button
        class="ghost icon"
        aria-label="Redo"
        data-tip="Redo"
        disabled={not desk.can_redo}
        on.click={desk.step_forward()}
      >
        <Icon name={icons.redo_2}/>
      </button>
    </div>
  </header>
}
