// Refuses a `from` that no page of the list gave.
//
// The store starts a list again at any text that isn't one of its cursors, and doesn't say so. Nor
// does getting the first row show it, since a true cursor leads there too once the rows before it
// are gone. So the cursor is tried on a copy of the table, with a false row ahead of any that there
// could be. Only starting again comes to that row.
import error
import server/store

// No path or plan's id sorts before the first of these, and no id after the second. So one of them
// leads a list of redirects, and the other a list of plans, which is reversed.
const outermost_keys: List<Text> = ["", "~"]

// Fails unless `from` is empty or is a page's `next`. `in_order` goes through the table as its list
// does, and `any_row` is any value that the table could hold.
pub fn check<V: Copy + Owned, By: store.Indexes<Text, V>, O: store.Order<Text, V, store.InMemory>>(
  from: Str,
  rows: store.Table<Text, V, store.InMemory, By>,
  any_row: V,
  in_order: fn(store.Table<Text, V, store.InMemory, By>) -> store.Iter<Text, V, store.InMemory, O>,
) {
  if from == "" { return }

  var probe = copy rows

  // allow(lost-edit): The rows are only there to try the cursor on.
  for key in outermost_keys { probe.put(key, any_row) }

  first = in_order(probe).page("", 1, (key, _) => key).items
  if in_order(probe).page(from, 1, (key, _) => key).items == first {
    fail error.bad_request("`from` has to be a page's `next`.")
  }
}
