// The tabs under the diagram.
import widgets/tabs
import ../state/screen
import ./budget_panel { BudgetPanel }
import ./clause_list { ClauseList }
import ./gap_table { GapTable }
import ./job_table { JobTable }
import ./reading_table { ReadingTable }

pub table Tab | title: Str {
  jobs        | "Work list"
  budget      | "Budget"
  clauses     | "Clauses"
  readings    | "Readings"
  gaps        | "Still to survey"
}

var chosen = Tab.jobs

// On a wide screen the clauses have a column of their own.
live offered = Tab.all.filter(tab => tab != :clauses or not screen.is_wide)
live selected = if @offered.has(@chosen) { @chosen } else { Tab.jobs }

pub fn select(tab: Tab) { @chosen = tab }

pub view Lists() {
  <section class="plate lists">
    <tabs.Tabs
      id="lists"
      aria-label="Lists"
      items={@offered}
      selected={@selected}
      on.select={select(value)}
    >
      view label(tab) { "{tab.title}" }
    </tabs.Tabs>
    <tabs.Panel id="lists">
      match @selected {
        :jobs => <JobTable/>
        :budget => <BudgetPanel/>
        :clauses => <ClauseList/>
        :readings => <ReadingTable/>
        :gaps => <GapTable/>
      }
    </tabs.Panel>
  </section>
}
