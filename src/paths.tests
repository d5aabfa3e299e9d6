fn with_links(links: [(Str, Str)]) -> Resolver {
  var resolver = Resolver.new("/w", 1)
  for (path, target) in links { resolver.add_link(path, target, 2) }
  resolver
}

test "spellings of one path resolve alike" {
  path = each("a.c", "./a.c", "../src//a.c", "/w/src/a.c", "/../w/x/../src/./a.c", "a.c/")
  expect with_links([]).resolve("/w/src", path, 1) == "/w/src/a.c"
}

test "links are followed, and .. leaves the target" {
  resolver = with_links([("inc", "vendor/v2/include"), ("/mnt/w", "/w"), ("inc/b.h", "a.h")])
  expect resolver.resolve("/", "mnt/w/inc/b.h", 1) == "/w/vendor/v2/include/a.h"
  expect resolver.resolve("/w", "inc/../lib", 1) == "/w/vendor/v2/lib"
  expect resolver.resolve_entry("/w", "inc/b.h", 1) == "/w/vendor/v2/include/b.h"
  expect resolver.resolve_entry("/w", "/a", 1) == "/a"
}

test "the root may itself be a link" { expect with_links([("/w", "/disk/w")]).root == "/disk/w" }

test "links that make no sense are refused" {
  expect with_links([("a", "b"), ("b", "a")]).resolve("/w", "a", 9) fails BadLine { line: 9, .. }
  expect with_links([("a", "b"), ("a", "c")]) fails BadLine { .. }
  expect with_links([("a/b", "c"), ("a", "d")]) fails BadLine { .. }
  expect with_links([("/", "a")]) fails BadLine { .. }
  expect Resolver.new("work", 1) fails BadLine { .. }
}

expect is_within("/usr/lib", "/usr") and is_within("/usr", "/usr") and is_within("/usr", "/")
expect not is_within("/usr2/lib", "/usr")
expect with_links([]).shorten("/w/a") == "a" and with_links([]).shorten("/w2/a") == "/w2/a"
expect Resolver.new("/", 1).shorten("/a") == "a"

table Name | text: Str {
  plain    | "a"
  root     | "w"
  link     | "link"
  here     | "."
  up       | ".."
  empty    | ""
}

test "a path that's printed resolves to the same file" (names: List<Name>) {
  resolver = with_links([("link", "a/w")])
  path = resolver.resolve("/w", names.map(name => name.text).join("/"), 1)
  expect resolver.resolve("/w", resolver.shorten(path), 1) == path
  expect path == "/" or path[1..].split('/').all(name => name is not "" | "." | "..")
}

test renamed {
  "/w/d", "/w/d", "/e"       => "/e"
  "/w/d/s/x", "/w/d", "/w/e" => "/w/e/s/x"
}
