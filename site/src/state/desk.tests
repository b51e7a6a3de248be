import json
import test_tabs { BrowserTab, css, open_tab }
import ../test_road { test_project, totals }

with test_tabs

fn open_with_local(text: Str) -> BrowserTab {
  tab = open_tab("/")
  tab.store(:local, "gravel-road", text)
  tab.reload()
  tab
}

test "a road that's in the browser's plain storage opens, and keeps its changes" {
  tab = open_with_local(json.encode(test_project()))
  expect tab.texts(css("h1")) == ["Test road"] and totals(tab)[1] == "300 m"
  tab.click("Clause 6 is on")
  tab.reload()
  expect tab.texts(css("h1")) == ["Test road"] and totals(tab)[1] == "260 m"
}

test "a damaged road in the browser's plain storage is warned of until another is saved" {
  tab = open_with_local("damaged")
  expect tab.is_visible(css(".unreadable"))
  tab.click("Clause 6 is on")
  expect tab.count(css(".unreadable")) == 0
}
