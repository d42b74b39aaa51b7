// Works out the order in which an older release accepted its plans. It saved only the clock's time,
// which two plans may share, and which may have been set back.
import ./layout { DocId }
import ./renames { Move }

pub data Accepted { id: Text, at: Moment, moves: List<Move> }

// Takes every accepted plan in the order of staging, and returns their ids in the order of
// acceptance. It finds that by taking their moves back, from the last plan to the first.
pub fn order_of(take plans: List<Accepted>) -> List<Text> {
  var places = final_places(plans), ids = List<Text>()
  plans.sort_by(plan => plan.at)
  while not plans.is_empty() {
    latest = plans.remove(find_latest(plans, places))
    for move in latest.moves { places[move.id] = move.from }
    ids.push(latest.id)
  }

  ids.reversed()
}

// Where the plans left each document, even one that has since been deleted. That's the one path
// that it came to more often than it left. It was uploaded where the first plan to be staged found
// it.
fn final_places(plans: [Accepted]) -> Map<DocId, Text> {
  var stays = Map<(DocId, Text), Int>(), seen = Set<DocId>()
  for plan in plans {
    for move in plan.moves {
      if seen.add(move.id) { stays.increment((move.id, move.from)) }
      stays.get_or_insert((move.id, move.from), 0) -= 1
      stays.increment((move.id, move.to))
    }
  }

  stays.retain((_, count) => count > 0)
  Map.of_pairs(stays.keys())
}

// The last plan is the latest, unless one of its documents isn't where it put it. Then the plan
// that brought that document to its place came later.
fn find_latest(plans: [Accepted], places: Map<DocId, Text>) -> Size {
  var at = plans.size - 1, tried = Set<Int>()
  while tried.add(at) {
    stray = plans[at].moves.first_where(move => places[move.id] != move.to) else break
    at = plans.find_last_where(plan => plan.brings(stray.id, places[stray.id])) else break
  }

  at
}

fn Accepted.brings(self, id: DocId, path: Str) -> Bool {
  @moves.any(move => move.id == id and move.to == path)
}
