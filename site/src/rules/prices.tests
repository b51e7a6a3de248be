import ./fixtures { job }
import ./gravel { Order }

test "a job needs its own rate, and only new gravel needs the price" {
  rates = Map.of([Treatment.new_gravel, :light_grading], work => (work, Rate(200)))
  gravelling = Item {
    ..job(:new_gravel, 900, 1600),
    gravel: Order { cubic_meters: 539, loads: 77 },
  }

  expect Prices { rates, gravel: 1500 }.cost(gravelling) == 948_500
  expect Prices { rates, gravel: 0 }.cost(gravelling) == 140_000
  expect Prices { rates }.cost(gravelling) is none
  expect Prices { gravel: 1500 }.cost(gravelling) is none
  expect Prices { rates }.cost(job(:light_grading, 10, 30)) == 4000
  expect Prices { rates, gravel: 1500 }.cost(job(:heavy_grading, 10, 30)) is none
}
