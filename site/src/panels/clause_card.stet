// One clause, as a sentence whose words are fields.
import icons { Icon }
import ../rules/chainage { write_unbroken }
import ../rules/reach
import ../state/desk
import ../state/results
import ../rules/clauses { Clause, Comparison, Test, Tests }
import ../rules/survey { Measure }
import ../rules/treatment { Treatment }
import ./clause_kinds { next_test, usual_test }
import ./length_line { LengthLine }
import ./number_field { NumberField }

pub view ClauseCard(number: Int, clause: Clause, on.change: Clause, on.remove, ...li) {
  live name = "Clause {number}"

  <li class="clause" class.off={not clause.is_on} data-tone={clause.treatment} ...>
    <div class="line">
      <span class="clause-number">{number}</span>
      <select
        id="clause-{number}"
        class="treatment"
        aria-label="{@name} treatment"
        value={clause.treatment}
        on.change={on.change(Clause { ..clause, treatment: value })}
      >
        for work in Treatment.all { <option value={work.name}>{work.label}</option> }
      </select>
      <input
        type="checkbox"
        role="switch"
        aria-label="{@name} is on"
        checked={clause.is_on}
        on.change={on.change(Clause { ..clause, is_on: checked })}
      />
      <button class="ghost icon small" aria-label="Delete clause {number}" on.click={on.remove()}>
        <Icon name={icons.trash_2}/>
      </button>
    </div>
    match clause.effect {
      :choose(tests) => <TestLines
        name={@name}
        tests={tests}
        on.change={on.change(Clause { ..clause, effect: :choose(value) })}
      />
      :bridge(gap) => <LengthLine
        words="across gaps of up to"
        label="{@name} gap"
        length={gap}
        on.change={on.change(Clause { ..clause, effect: :bridge(value) })}
      />
      :minimum(length) => <LengthLine
        words="in jobs of at least"
        label="{@name} minimum"
        length={length}
        on.change={on.change(Clause { ..clause, effect: :minimum(value) })}
      />
    }
    <p class="effect">{describe_effect(clause)}</p>
  </li>
}

fn describe_effect(clause: Clause) -> Text {
  if not clause.is_on { return "Switched off." }
  if reach.is_overruled(desk.clauses, clause) {
    return "A clause with a greater length overrules this."
  }

  meters = reach.stretches(results.plan, desk.clauses, clause).sum(stretch => stretch.length())
  if clause.effect is not :choose(_) {
    return if meters == 0 { "Adds nothing on this road." } else { "Adds {write_unbroken(meters)}." }
  }

  match (meters, reach.meters_outweighed(results.plan, clause)) {
    (0, 0) => "Matches nothing on this road."
    (_, 0) => "Chooses {write_unbroken(meters)}."
    (0, _) => "Heavier work wins wherever this matches."
    (_, lost) => "Chooses {write_unbroken(meters)}. Heavier work wins {write_unbroken(lost)} more."
  }
}

view TestLines(name: Str, tests: Tests, on.change: Tests) {
  fn set(index: Int, test: Test?) {
    var changed: List<Test> = tests
    if test is some(kept) { changed[index] = kept } else { _ = changed.remove(index) }
    on.change(changed)
  }

  for index, test in tests key index {
    label = "{name} test {index + 1}"
    <div class="line">
      <span class="joiner">
        if index == 0 { "if" } else { "and" }
      </span>
      <TestFields label={label} test={test} on.change={set(index, value)}/>
      if index == 0 {
        <button
          class="ghost icon small"
          aria-label="Add a test to {name.lower_ascii()}"
          data-tip="Add another test"
          on.click={on.change(tests + [next_test(tests)])}
        >
          <Icon name={icons.plus}/>
        </button>
      } else {
        <button
          class="ghost icon small"
          aria-label="Remove {label.lower_ascii()}"
          data-tip="Remove this test"
          on.click={set(index, none)}
        >
          <Icon name={icons.x}/>
        </button>
      }
    </div>
  }
}

// Another measure brings its own usual test, since a limit for ruts means nothing for ditches.
view TestFields(label: Str, test: Test, on.change: Test) {
  <select
    class="measure"
    aria-label="{label} measure"
    value={test.measure}
    on.change={on.change(usual_test(value))}
  >
    for measure in Measure.all { <option value={measure.name}>{measure.label}</option> }
  </select>
  <select
    aria-label="{label} comparison"
    value={test.comparison}
    on.change={on.change(Test { ..test, comparison: value })}
  >
    for comparison in Comparison.all {
      <option value={comparison.name}>{comparison.label}</option>
    }
  </select>
  <NumberField
    label="{label} amount"
    number={test.amount}
    limit={test.measure.limit}
    step={5}
    on.change={on.change(Test { ..test, amount: value })}
  />
  <span class="unit">{test.measure.unit}</span>
}
