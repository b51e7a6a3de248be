// The Budget tab: what work costs, what there is to spend, and what should come first.
import ../rules/prices { highest_budget, highest_rate }
import ../rules/treatment { Treatment }
import ../state/desk
import ./money_field { MoneyField }

pub view BudgetPanel() {
  <div class="budget">
    <Figures/>
  </div>
}

view Figures() {
  <section>
    <h2>"Budget and rates (KSh)"</h2>
    <p class="muted">"A job that needs a blank figure has no cost, and isn't funded."</p>
    <MoneyField
      label="Budget to spend"
      sum={desk.budget}
      limit={highest_budget}
      on.change={desk.change(it => it.budget = value)}
    />
    for work in Treatment.all {
      <MoneyField
        label="{work.label} per meter"
        sum={desk.prices.rates.get(work)}
        limit={highest_rate}
        on.change={desk.change(it => it.prices.set_rate(work, value))}
      />
    }
    <MoneyField
      label="Gravel per loose m³"
      sum={desk.prices.gravel}
      limit={highest_rate}
      on.change={desk.change(it => it.prices.gravel = value)}
    />
  </section>
}
