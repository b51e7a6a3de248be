// Steps that several page tests take. test_road.tests has their road, and ways to read the page.
import csv
import test_tabs { BrowserTab, css, role }

// Types over what's in a field, and leaves it.
pub fn enter(tab: BrowserTab, field: Str, text: Str) {
  tab.type(field, text)
  tab.press("tab")
}

pub fn choose_from_menu(tab: BrowserTab, item: Str) {
  tab.click("Project")
  tab.click(item)
}

// Leaves the dialog open.
pub fn fill_in_new_road(tab: BrowserTab, name: Str = "Ridge road", length: Str = "500") {
  choose_from_menu(tab, "Start a new road")
  tab.type("Name", name)
  tab.type("Length", length)
}

pub fn start_new_road(tab: BrowserTab, name: Str = "Ridge road", length: Str = "500") {
  fill_in_new_road(tab, name, length)
  tab.click("Start the road")
}

pub fn open_file(tab: BrowserTab, contents: [u8]) {
  choose_from_menu(tab, "Open a road")
  tab.add_file("road.json", "application/json", contents)
  tab.drop_files(css(".drop-zone"), ["road.json"])
}

pub fn open_import(tab: BrowserTab) {
  tab.click(role(:tab, "Readings"))
  tab.click("Import")
}

pub fn add_key_stretch(tab: BrowserTab, from: Str, to: Str) {
  tab.click(role(:tab, "Budget"))
  tab.click(role(:button, "Add a key stretch"))
  tab.type("From", from)
  tab.type("To", to)
  tab.click("Save")
}

// Returns the cells of each row under the headings.
pub fn download_work_list(tab: BrowserTab) -> List<List<Text>> {
  tab.click("Download the work list")
  file = tab.downloads().last() else panic("nothing was downloaded")
  csv.rows(file.text(), ',')[1..]
}

// Leaves out the rows for unknown stretches, which have no name.
pub fn download_jobs(tab: BrowserTab) -> List<List<Text>> {
  download_work_list(tab).filter(cells => not cells[0].is_empty())
}
