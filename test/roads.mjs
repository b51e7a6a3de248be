// Short ways for the scripts to write a project, in the form that the page saves.

export function reading(measure, from, to, amount) {
  return { measure, span: { from, to }, amount, date: "2026-11-01" };
}

function choose(treatment, measure, comparison, amount) {
  return { treatment, effect: { choose: [{ measure, comparison, amount }] }, is_on: true };
}

export function project(name, length, readings) {
  return {
    road: { name, length, landmarks: [] },
    gravelling: { width: 5.5, full_depth: 150, thinnest_layer: 75, allowance: 25, tipper: 7 },
    readings,
    clauses: [
      choose("new_gravel", "gravel", "under", 50),
      choose("heavy_grading", "ruts", "at_least", 50),
      choose("light_grading", "ruts", "at_least", 25),
      choose("ditch_recutting", "ditches", "at_least", 75),
      choose("ditch_cleaning", "ditches", "at_least", 30),
    ],
  };
}
