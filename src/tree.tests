import system { FakeDisk }
import ./samples { record, second, small_store, write }

with Fs, Disk, FileInfo, FileControl = FakeDisk.new()

fn take_root(edit tree: Store) -> Page { tree.take_page(tree.head.root else panic("no root")) }

test "new records split a page by key" {
  var tree = small_store()
  for n in 0..3 { write(edit tree, "k{n}", "clerk", n) }
  :index(root) = take_root(edit tree) else panic("the root wasn't split")
  expect root.current.map(link => link.region) == [Region { high: "k1" }, Region { low: "k1" }]
  expect root.sealed.is_empty()
}

test "superseded versions split a page by time" {
  var tree = small_store()
  for n in 0..5 { write(edit tree, "ann", "v{n}", n) }
  write(edit tree, "b", "v5", 5)
  :index(root) = take_root(edit tree) else panic("the root wasn't split")
  expect root.current.map(link => link.region) == [Region { after: second(4) }]
  expect root.sealed.map(link => link.region) == [Region { through: second(4) }]

  // The split came while v5 was still a draft, and v4 spans the boundary.
  expect tree.sealed_page(root.sealed[0].extent)
    == :leaf([record("ann", [(0, "v0"), (1, "v1"), (2, "v2"), (3, "v3"), (4, "v4")])])
  expect tree.take_page(root.current[0].place)
    == :leaf(Leaf([record("ann", [(4, "v4")]), record("b", [(5, "v5")])]))
}

test "a long history leaves few current pages" {
  var tree = small_store()
  for n in 0..2000 { write(edit tree, "ann", "v{n}", n) }
  tree.save()
  expect tree.head.space.block_count <= 16
}

test "keys that are longer than a page still make a tree" {
  var tree = small_store()
  for n in 0..100 { write(edit tree, "{"k".repeat(300)}{n}", "clerk", n) }
  expect take_root(edit tree) is :index(root) and root.link_count() < 8
}
