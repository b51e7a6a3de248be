// The fields for where a reading or a key stretch starts and ends.
import ../rules/chainage
import ../state/desk

pub view StretchFields(edit from: Text, edit to: Text) {
  <label>"From" <input placeholder="such as 0+250" autocomplete="off" value={edit @from}/></label>
  <label>
    "To"
    <input
      id="stretch-to"
      placeholder="up to {chainage.write(desk.road.length)}"
      autocomplete="off"
      value={edit @to}
    />
  </label>
}

pub fn focus_on_end() { Window.focus("stretch-to") }
