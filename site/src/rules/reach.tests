import ./gravel { Gravelling }
import ./random_road { random_project, with_folding }
import ./slow_plan { added_slowly }

test "a bridging or minimum clause has the meters that it adds in the slow model" (seed: u64) {
  project = with_folding(random_project(seed, Gravelling {}), seed)
  planned = Plan(project.readings, project.road.length, project.clauses, project.fold_limit)
  for clause in project.clauses.filter(it => it.effect is not :choose(_)) {
    expect stretches(planned, project.clauses, clause) == added_slowly(project, clause)
  }
}
