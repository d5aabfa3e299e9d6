test "a tree covers its folder and all below it, but not a longer name" {
  var trees = Trees.new()
  trees.add(0, "/w/build")
  trees.add(70, "/")
  expect trees.steps_covering(each("/w/build", "/w/build/x/y")).list() == [0, 70]
  expect trees.steps_covering(each("/w/builder.c", "/w", "/")).list() == [70]
}

test "an except only cuts its own step's trees, and only those strictly above it" {
  var trees = Trees.new()
  for folder in ["/w", "/w/a", "/w/b/c"] { trees.add(0, folder) }
  for path in ["/w/a", "/w/b"] { trees.add_except(0, path) }
  trees.add(1, "/w")
  expect trees.covers(0, each("/w", "/w/a", "/w/a/x", "/w/b/c/x", "/w/bc"))
  expect trees.steps_covering(each("/w/b", "/w/b/x")).list() == [1]
}

table Place | path: Str {
  top       | "/"
  a         | "/a"
  aa        | "/aa"
  a_b       | "/a/b"
  a_c       | "/a/c"
  a_b_c     | "/a/b/c"
  a_b_c_d   | "/a/b/c/d"
}

type Step = Int where 0 <= it < 3

fn is_within(inner: Place, outer: Place) -> Bool {
  outer is :top or "{inner.path}/".starts_with("{outer.path}/")
}

test "coverage is as README.md words it" (
  folders: List<(Step, Place)>,
  excepts: List<(Step, Place)>,
) {
  var trees = Trees.new()
  for (step, place) in folders { trees.add(step, place.path) }
  for (step, place) in excepts { trees.add_except(step, place.path) }
  for place in Place.all {
    for step in 0..3 {
      expected = folders.any(((owner, folder)) => {
        owner == step and is_within(place, folder) and not excepts.any(((other, cut)) => {
          other == step and cut != folder and is_within(cut, folder) and is_within(place, cut)
        })
      })

      expect trees.covers(step, place.path) == expected
      expect trees.steps_covering(place.path).has(step) == expected
    }
  }
}
