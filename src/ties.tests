import ./samples { links_of, surveyed }

// The folders are numbered a/ 1, b/ 2 and b/sub/ 3.
fn needs_of(target: Str) -> Needs {
  link = "a/l -> {target}"
  links_of(surveyed(["a/f 1", "b/sub/f 1", link]))[0].needs
}

test "a link needs a folder that it passes, unless it already needs part of that branch" {
  expect needs_of("../b/../a/f") == Needs { folders: [1], passed: [2] }
  expect needs_of("../b/../b/sub/f") == Needs { folders: [1, 3] }
  expect needs_of("../b/../b/sub") == Needs { folders: [1], branch: 3 }
  expect needs_of("../b/sub/..") == Needs { folders: [1], branch: 2 }
  expect needs_of("../b/../missing") == Needs { folders: [1] }
}
