// Short ways to write the values that tests need.
import ./leaves { Draft, Leaf, TransactionId }
import ./pages { Page, Policy }
import ./queries
import ./records { Record, Version }
import ./regions
import ./store { Store }
import ./tree

pub fn second(n: Int) -> Moment { Moment.from_seconds(n) }

// Makes a record from pairs of a second and a value, where "" is a deletion.
pub fn record(key: Str, changes: [(Int, Str)]) -> Record {
  versions = changes.map(((n, value)) => {
    Version { stamp: second(n), value: if value.is_empty() { none } else { value } }
  })

  var made = Record(key, versions[0])
  for version in versions[1..] { made.add(version) }
  made
}

pub fn leaf_page(records: List<Record>, drafts: [Draft] = []) -> Page {
  var leaf = Leaf(records)
  for draft in drafts { expect leaf.add_draft(draft) }
  :leaf(leaf)
}

// Opens a new database whose pages hold only a few versions.
pub fn small_store() -> Store {
  store.create("db", Policy { page_size: 128, superseded: 50 })
  store.open_to_write("db")
}

// Commits one version at that second, where "" is a deletion.
pub fn write(edit pages: Store, key: Str, value: Str, n: Int) {
  drafted: Text? = if value.is_empty() { none } else { value }
  var existed = false, walker = queries.Walker()
  queries.scan(pages, regions.of_key(key), second(n), edit walker, (_, _) => existed = true)
  expect tree.change_leaf(edit pages, key, :write(TransactionId(0), drafted)).effect is :drafted
  expect tree.change_leaf(edit pages, key, :commit(second(n))).effect
    == if existed or drafted is not none { :stamped } else { :discarded }
  pages.set_last_commit(second(n))
}
