// The Budget tab: what work costs, what there is to spend, and what should come first.
import icons { Icon }
import extra/sortable { Sortable }
import ../forms/key_stretch_form { KeyStretchDialog }
import ../rules/chainage
import ../rules/prices { highest_budget, highest_rate }
import ../rules/span { Span }
import ../rules/treatment { Treatment }
import ../state/desk
import ./money_field { MoneyField }

pub view BudgetPanel() {
  <div class="budget">
    <Figures/>
    <RankingList/>
    <KeyStretches/>
  </div>
}

view Figures() {
  <section>
    <h2>"Budget and rates (KSh)"</h2>
    <p class="muted">"A job that needs a blank figure has no cost, and isn't funded."</p>
    <MoneyField
      label="Budget to spend"
      sum={desk.budget}
      limit={highest_budget}
      on.change={desk.change(it => it.budget = value)}
    />
    for work in Treatment.all {
      <MoneyField
        label="{work.label} per meter"
        sum={desk.prices.rates.get(work)}
        limit={highest_rate}
        on.change={desk.change(it => it.prices.set_rate(work, value))}
      />
    }
    <MoneyField
      label="Gravel per loose m³"
      sum={desk.prices.gravel}
      limit={highest_rate}
      on.change={desk.change(it => it.prices.gravel = value)}
    />
  </section>
}

view RankingList() {
  <section class="ranking">
    <h2>"Ranking"</h2>
    <p class="muted">"Drag the most urgent treatment to the top."</p>
    <Sortable
      items={desk.ranking}
      id={work => work}
      name={work => work.label}
      label="Ranking"
      on.move={rerank(value)}
    >
      view row(work) {
        <span class="named-tone"><i class="swatch" data-tone={work}></i>{work.label}</span>
      }
    </Sortable>
  </section>
}

fn rerank(move: sortable.Move<Treatment>) {
  desk.change(it => {
    var moved: List<Treatment> = it.ranking
    move.apply(edit moved, work => work)
    it.ranking = moved
  })
}

// `replaces` is the stretch that's being corrected.
data Draft { replaces: Span? = none }

view KeyStretches() {
  var draft: Draft? = none

  <section class="key-stretches">
    <h2>"Key stretches"</h2>
    <p class="muted">"A job that shares a meter with one comes first, whatever its ranking."</p>
    <ul tabindex="-1">
      for index, stretch in desk.key_stretches key index {
        name = "key stretch from {chainage.write_span(stretch)}"
        <li>
          <span>{chainage.write_span(stretch)}</span>
          <button
            class="ghost icon small"
            aria-label="Correct {name}"
            on.click={@draft = Draft { replaces: stretch }}
          >
            <Icon name={icons.pencil}/>
          </button>
          <button class="ghost icon small" aria-label="Delete {name}" on.click={remove(stretch)}>
            <Icon name={icons.trash_2}/>
          </button>
        </li>
      }
    </ul>
    <button class="small" on.click={@draft = Draft {}}>
      <Icon name={icons.plus}/>"Add a key stretch"
    </button>
  </section>
  if @draft is some(opened) {
    <KeyStretchDialog replaces={opened.replaces} on.close={@draft = none}/>
  }
}

fn remove(stretch: Span) { desk.change(it => it.remove_key_stretch(stretch)) }
