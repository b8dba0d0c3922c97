import system { FakeDisk }
import ./audit
import ./leaves { TransactionId }
import ./queries
import ./samples { record, second, small_store, write }

with Fs, Disk, FileInfo, FileControl = FakeDisk.new()

fn take_root(edit tree: Store) -> Page { tree.take_page(tree.head.root else panic("no root")) }

test "new records split a page by key" {
  var tree = small_store()
  for n in 0..3 { write(edit tree, "k{n}", "clerk", n) }
  :index(root) = take_root(edit tree) else panic("the root wasn't split")
  expect root.current.map(link => link.region) == [Region { high: "k1" }, Region { low: "k1" }]
  expect root.sealed.is_empty()
}

test "superseded versions split a page by time" {
  var tree = small_store()
  for n in 0..5 { write(edit tree, "ann", "v{n}", n) }
  write(edit tree, "b", "v5", 5)
  :index(root) = take_root(edit tree) else panic("the root wasn't split")
  expect root.current.map(link => link.region) == [Region { after: second(4) }]
  expect root.sealed.map(link => link.region) == [Region { through: second(4) }]

  // The split came while v5 was still a draft, and v4 spans the boundary.
  expect tree.sealed_page(root.sealed[0].extent)
    == :leaf([record("ann", [(0, "v0"), (1, "v1"), (2, "v2"), (3, "v3"), (4, "v4")])])
  expect tree.take_page(root.current[0].place)
    == :leaf(Leaf([record("ann", [(4, "v4")]), record("b", [(5, "v5")])]))
}

test "a long history leaves few current pages" {
  var tree = small_store()
  for n in 0..2000 { write(edit tree, "ann", "v{n}", n) }
  tree.save()
  expect tree.head.space.block_count <= 16
}

test "keys that are longer than a page still make a tree" {
  var tree = small_store()
  for n in 0..100 { write(edit tree, "{"k".repeat(300)}{n}", "clerk", n) }
  expect take_root(edit tree) is :index(root) and root.link_count() < 8
}

fn scanned(tree: Store, n: Int) -> List<Text> {
  var keys = List<Text>(), walker = queries.Walker()
  queries.scan(tree, regions.everything(), second(n), edit walker, (key, _) => keys.push(key))
  keys
}

test "leaves that began together are merged with nothing sealed" {
  var tree = small_store()
  for n in 0..2 { write(edit tree, "k{n}", "clerk", n) }
  expect change_leaf(edit tree, "k2", :write(TransactionId(1), "clerk")).effect is :drafted
  expect change_leaf(edit tree, "k2", :roll_back).effect is :discarded
  merge_pages(edit tree, Merge { path: [0], height: 0, boundary: regions.before_time })

  :index(root) = take_root(edit tree) else panic("the root wasn't split")
  expect root.link_count() == 1 and tree.head.history_size == 0
  expect tree.take_page(root.current[0].place)
    == :leaf(Leaf([record("k0", [(0, "clerk")]), record("k1", [(1, "clerk")])]))
}

test "merging indexes seals all that's below them, and keeps the records and drafts" {
  var tree = small_store()
  keys = List.filled_by(10, n => "k{n}")
  for n, key in keys { write(edit tree, key, "clerk", n) }
  for n, key in keys[..9] { write(edit tree, key, "", 10 + n) }
  for n in 19..22 { write(edit tree, "k9", "v", n) }
  expect change_leaf(edit tree, "a", :write(TransactionId(1), "new")).effect is :drafted
  before = List.filled_by(22, n => scanned(tree, n))

  merge_pages(edit tree, Merge { path: [0], height: 1, boundary: second(21) })
  tree.save()
  inventory = audit.check(tree)
  expect (inventory.height, inventory.current.leaves, inventory.sealed.indexes) == (3, 1, 2)
  expect List.filled_by(22, n => scanned(tree, n)) == before
  expect change_leaf(edit tree, "a", :commit(second(22))).effect is :stamped
  expect scanned(tree, 22) == ["a", "k9"]
}

test "a tree of one leaf gets an index when it's sealed" {
  var tree = small_store()
  expect leaves_to_seal(tree).is_empty()
  for n in 0..4 { write(edit tree, "ann", "v{n}", n) }
  tree.set_last_commit(second(9))
  expect leaves_to_seal(tree) == [""]
  seal_leaf(edit tree, "")
  expect leaves_to_seal(tree).is_empty()

  // The past ends at the leaf's own last commit.
  :index(root) = take_root(edit tree) else panic("the root wasn't split")
  expect root.sealed.map(link => link.region) == [Region { through: second(3) }]
  expect tree.sealed_page(root.sealed[0].extent)
    == :leaf([record("ann", [(0, "v0"), (1, "v1"), (2, "v2"), (3, "v3")])])
  expect tree.take_page(root.current[0].place) == :leaf(Leaf([record("ann", [(3, "v3")])]))
}

test "sealing the leaves of a deep tree splits its indexes, and changes no scan" {
  var tree = small_store()
  keys = List.filled_by(100, n => "k{n.zero_pad(2)}")
  for n, key in keys { write(edit tree, key, "clerk", n) }
  for n, key in keys[..80] { write(edit tree, key, "", 100 + n) }
  tree.save()
  before = audit.check(tree)
  scans = List.filled_by(180, n => scanned(tree, n))

  ready = leaves_to_seal(tree)
  for key in ready { seal_leaf(edit tree, key) }
  tree.save()
  after = audit.check(tree)
  expect ready.size > 10 and after.sealed.leaves == before.sealed.leaves + ready.size
  expect after.current.indexes > before.current.indexes
  expect (after.current.leaves, after.versions) == (before.current.leaves, before.versions)
  expect List.filled_by(180, n => scanned(tree, n)) == scans
  expect leaves_to_seal(tree).is_empty()
}
