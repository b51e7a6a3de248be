// Turns road survey readings into stretches of grading, new gravel and drainage work.
import ./diagram/diagram { Diagram }
import ./panels/job_table { JobTable }
import ./panels/totals { Totals }
import ./state/desk

view Page() {
  <div class="page">
    <header class="masthead">
      <hgroup>
        <p>"Gravel Road Treatment Rules"</p>
        <h1>{desk.road.name}</h1>
      </hgroup>
    </header>
    <main>
      <Totals/>
      <Diagram/>
      <section class="plate lists"><h2>"Work list"</h2><JobTable/></section>
    </main>
  </div>
}
