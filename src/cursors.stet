// The store starts a list again at any text that isn't one of its cursors, and doesn't say so.
import error
import server/store

// Fails unless `from` is empty or is a page's `next`. `probe` walks a copy of the list with an
// extra row, `lead`, ahead of any that there could be. Only starting again comes to that row.
pub fn check<V: Copy + Owned, O: store.Order<Text, V, store.InMemory>>(
  from: Str,
  take probe: store.Iter<Text, V, store.InMemory, O>,
  lead: Str,
) {
  if from != "" and probe.page(from, 1, (key, _) => key).items == [lead] {
    fail error.bad_request("`from` has to be a page's `next`.")
  }
}
