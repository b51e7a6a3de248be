// The tabs under the diagram.
import widgets/tabs
import ./gap_table { GapTable }
import ./job_table { JobTable }
import ./reading_table { ReadingTable }

pub table Tab | title: Str {
  jobs        | "Work list"
  readings    | "Readings"
  gaps        | "Still to survey"
}

var selected = Tab.jobs

pub fn select(tab: Tab) { @selected = tab }

pub view Lists() {
  <section class="plate lists">
    <tabs.Tabs
      id="lists"
      aria-label="Lists"
      items={Tab.all}
      selected={@selected}
      on.select={@selected = value}
    >
      view label(tab) { "{tab.title}" }
    </tabs.Tabs>
    <tabs.Panel id="lists">
      match @selected {
        :jobs => <JobTable/>
        :readings => <ReadingTable/>
        :gaps => <GapTable/>
      }
    </tabs.Panel>
  </section>
}
