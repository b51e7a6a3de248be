import json
import test_tabs { BrowserTab, css, open_tab, role }
import ../page_steps { fill_in_new_road, start_new_road }
import ../test_road { open_test_road, test_project, totals }

with test_tabs

fn open_with_local(text: Str) -> BrowserTab {
  tab = open_tab("/")
  tab.store(:local, "gravel-road", text)
  tab.reload()
  tab
}

test "a road that's in the browser's plain storage opens, and keeps its changes" {
  tab = open_with_local(json.encode(test_project()))
  expect tab.texts(css("h1")) == ["Test road"] and totals(tab)[1] == "300 m"
  tab.click("Clause 6 is on")
  tab.reload()
  expect tab.texts(css("h1")) == ["Test road"] and totals(tab)[1] == "260 m"
}

test "a damaged road in the browser's plain storage is warned of until another is saved" {
  tab = open_with_local("damaged")
  expect tab.is_visible(css(".unreadable"))
  tab.click("Clause 6 is on")
  expect tab.count(css(".unreadable")) == 0
}

table Form     | button: Str {
  this_road    | "Save"
  new_road     | "Start the road"
  reading      | "Save"
  next_reading | "Save and add the next"
  correction   | "Save"
  sheet        | "Add the readings"
  key_stretch  | "Save"
}

fn fill_in(tab: BrowserTab, form: Form) {
  tab.click(role(:tab, "Readings"))
  match form {
    :this_road => {
      tab.click("Road and gravel")
      tab.type("Name", "Ridge road")
    }
    :new_road => fill_in_new_road(tab)
    :reading | :next_reading => {
      tab.click("Add a reading")
      for (field, text) in [("From", "0"), ("To", "50"), ("Reading (mm)", "20")] {
        tab.type(field, text)
      }
    }
    :correction => {
      tab.click("Correct gravel depth from 0+240 to 0+400")
      tab.type("Reading (mm)", "60")
    }
    :key_stretch => {
      tab.click(role(:tab, "Budget"))
      tab.click("Add a key stretch")
      for (field, text) in [("From", "0"), ("To", "50")] { tab.type(field, text) }
    }
    :sheet => {
      tab.click("Import")
      tab.type(css("textarea"), "measure,from,to,reading,date\nruts,0,50,90,2026-11-01")
    }
  }
}

test "a form warns once before it changes a road that it wasn't filled in for" {
  set_time_limit(120s)

  form = each(Form.all)
  tab = open_test_road()
  fill_in(tab, form)
  other = open_tab("/")
  start_new_road(other, name: "Valley road", length: "2 km")
  saved = other.stored(:unsent, "gravel-road")

  tab.click(form.button)
  expect tab.stored(:unsent, "gravel-road") == saved
  expect tab.has_text(css("dialog .alert"), "Another tab has changed the road")

  // What was typed is still there to be saved.
  tab.click(form.button)
  expect tab.stored(:unsent, "gravel-road") != saved
}
