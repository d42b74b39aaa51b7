// Each plan is its time and its moves, and is named by its position in the order of staging.
fn order(plans: [(Int, List<Move>)]) -> Text {
  accepted = List.filled_by(plans.size, i => {
    Accepted { id: "{i}", at: Moment.from_ms(plans[i].0), moves: plans[i].1 }
  })

  order_of(accepted).join(" ")
}

fn moving(id: DocId, from: Str, to: Str) -> List<Move> { [Move { id, from, to }] }

test "plans go by the clock, and then by staging" {
  expect order([]) == ""
  expect order([(2, moving(1, "a", "b")), (1, moving(2, "c", "d")), (1, [])]) == "1 2 0"
}

test "a plan that stayed open through two swaps comes after them, whatever the clock says" {
  expect order([
    (each(0..3), moving(1, "a", "p")),
    (each(0..3), moving(1, "a", "b") + moving(2, "b", "a")),
    (each(0..3), moving(2, "a", "b") + moving(1, "b", "a")),
  ]) == "1 2 0"
}

test "a plan that waited for its document comes after those that used its path meanwhile" {
  expect order([
    (0, moving(1, "a", "p")),
    (0, moving(1, "a", "away")),
    (0, moving(2, "a", "q")),
    (0, moving(1, "away", "a")),
  ]) == "1 2 3 0"
}
