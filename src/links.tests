import system { FakeDisk }

with Fs, Disk, FileInfo, FileControl = FakeDisk.new()

// The current folder is /here, and /hereby only starts like it.
table Target      | path: Path {
  file            | "a.ans"
  folder          | "sub"
  up              | ".."
  back            | "../here"
  beside          | "../hereby/a.ans"
  absolute        | "/here/sub"
  absolute_beside | "/hereby"
  root            | "/"
  other_link      | "two"
  nothing         | "gone/a.ans"
}

test "a route has left just when the library finds that a row's name does" {
  for path in ["a.ans", "sub/a.ans", "/hereby/a.ans"] { Fs.files[path] = [] }
  file_details.make_symlink(each(Target.all).path, "sub/one")
  file_details.make_symlink(each(Target.all).path, "two")
  file_details.make_symlink("../two", "sub/two")

  for name in ["sub/a.ans", "two", "two/a.ans", "sub/one", "./sub//one/a.ans", "sub/one/two"] {
    expect Route.of(name).has_left
      == (file_details.resolve_inside(".", name, :follow) fails io.Error { reason: :denied, .. })
  }
}
