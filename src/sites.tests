import random
import system { FakeDisk }
import ./histories { differing_paths, random_pair }
import ./model { random_skips }
import ./operation { Operation }
import ./tree_edits { applied }
import ./tree_samples { plain_forest, reopened, tall_forest }

with Fs, Disk, FileInfo, FileControl = FakeDisk.new()

fn paths_where(sites: [Site], test: fn(Site) -> Bool) -> List<Text> {
  List
    .filled_by(sites.size, at => at)
    .filter(at => at != top and test(sites[at]))
    .map(at => outline.path_of(sites, at))
}

test "the sites are the paths that differ, and the folders on the way" (seed: u64) {
  var rng = random.new(seed), forest = tall_forest(2)
  (before, after) = random_pair(edit forest, edit rng, 120)
  skips = if each(false, true) { random_skips(edit rng) } else { Skips {} }
  sites = between(edit forest, before.root, after.root, skips)
  expected = differing_paths(before.model.without(skips), after.model.without(skips))
  expect paths_where(sites, site => site.differs) == expected

  for way in paths_where(sites, site => not site.differs) {
    expect expected.any(path => path.starts_with("{way}/"))
  }

  wanted = expected.filter(path => after.model.names.has(path))
  expect paths_where(sites, site => site.is_wanted) == paths_where(sites, _ => true)
    .filter(way => wanted.any(path => "{path}/".starts_with("{way}/")))
}

test "a small change in a large folder reads few nodes" {
  var forest = plain_forest()
  var creations: List<Operation> = [:create("d", try Id.of(1, :folder))]
  for serial in 2..10_000 {
    creations.push(:create("d/{serial}", try Id.of(serial, :file)))
  }

  before = applied(edit forest, tree.empty, creations)
  after = applied(edit forest, before, [:move("d/5000", "d/moved"), :write("d/77", 0, [1])])

  var fresh = reopened(edit forest)
  expect paths_where(between(edit fresh, before, after, Skips {}), site => site.differs)
    == ["d/5000", "d/77", "d/moved"]
  expect fresh.nodes_read() <= 40
}
