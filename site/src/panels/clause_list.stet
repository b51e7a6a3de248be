// The clauses, under a heading for each kind, and then the figure for folding.
import icons { Icon }
import ../rules/clauses { Clause }
import ../state/desk
import ../state/spotlight
import ./clause_card { ClauseCard }
import ./clause_kinds { Kind, kind_of, new_clause }
import ./folding_panel { Folding }

pub view ClauseList() {
  <section class="clauses" aria-label="Clauses">
    <ClauseGroup kind={:choose}/>
    <ClauseGroup kind={:bridge}/>
    // These both deal with short jobs, and share a column if the list has several.
    <div class="column">
      <ClauseGroup kind={:minimum}/>
      <Folding/>
    </div>
  </section>
}

view ClauseGroup(kind: Kind) {
  <section>
    <h2>{kind.title}</h2>
    <p class="muted">{kind.hint}</p>
    <ul tabindex="-1">
      for index, clause in desk.clauses key index {
        if kind_of(clause) != kind { continue }
        <ClauseCard
          number={index + 1}
          clause={clause}
          on.change={replace_clause(index, value)}
          on.remove={remove(index)}
          on.pointerenter={spotlight.point_at(index)}
          on.pointerleave={spotlight.point_at(none)}
          on.focusin={spotlight.focus_on(index)}
          on.focusout={spotlight.focus_on(none)}
        />
      }
    </ul>
    <button class="small ghost" on.click={add(kind)}>
      <Icon name={icons.plus}/>{kind.adding}
    </button>
  </section>
}

// The clause goes after the others of its kind, so that the numbers still count down the page.
fn add(kind: Kind) {
  index = desk.clauses.count(clause => Int(kind_of(clause)) <= Int(kind))
  desk.change(it => it.clauses.insert(index, new_clause(kind)))
  Window.focus("clause-{index + 1}")
}

fn replace_clause(index: Int, clause: Clause) { desk.change(it => it.clauses[index] = clause) }

fn remove(index: Int) {
  // A card that has gone can't say that the pointer or the focus has left it.
  spotlight.point_at(none)
  spotlight.focus_on(none)
  desk.change(it => { _ = it.clauses.remove(index) })
}
