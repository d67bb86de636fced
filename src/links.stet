// Which symbolic links a save may follow. It's the limits and the library that keep a save from
// following one out of the current folder, but they print advice for programmers as they refuse. So
// this follows a name first, and fails in a way that the commands can put in their own words.
import cli
import file_details
import io
import system

// Linux takes any more for a loop.
const max_links = 40

// How a name could lead a save out of the current folder.
pub type Outside =
  | row_name    // A row's name is absolute or has "..".
  | row_link    // A row's name goes through a link that leaves, even if it comes back.
  | typed_link  // A name on the command line goes through a link inside, and ends up outside.

// Returns the path to save for a name on the command line. That may be anywhere, but the limits
// don't let a save follow a link in the current folder to a file outside it.
pub fn path_to_edit(file: cli.File) -> Path {
  route = Route.of(file.text())
  if route.has_inner_link and route.ends_outside { fail Outside.typed_link }

  // This fails quietly for a link that leads nowhere, where a save would print advice too.
  if route.link_count > 0 { _ = io.real_path(file.path()) }
  file.path()
}

// Finds a row's file in the current folder. The path has no links in it, and can't be led out of
// the folder by one that's made later.
pub fn path_for_row(row_name: Str) -> Path {
  if row_name.starts_with("/") or row_name.split('/').has("..") { fail Outside.row_name }

  name = system.decode_file_name(row_name)
  if Route.of(name).has_left { fail Outside.row_link }
  file_details.resolve_inside(".", name, :follow) catch io.Error { reason: :denied, .. } {
    fail Outside.row_link
  }
}

// What was found by following a name from the current folder, as far as it could be followed.
data Route {
  has_left: Bool = false,  // Some step was outside, even if a later one came back.
  ends_outside: Bool = false,
  has_inner_link: Bool = false,  // One of its links is itself inside.
  link_count: Int = 0,
}

fn Route.of(name: Str) -> Route {
  var route = Route {}

  // If that fails, so may the read or the save that comes next, and it's for that to say why.
  _ = route.trace(name) catch _ {}
  route
}

// Most names go straight down from the current folder, and that's much quicker to find out.
fn is_direct(name: Str) -> Bool {
  if name.starts_with("/") { return false }

  var path: Path = "."
  for step in steps_of(name) {
    path = path.inside(step) else return false
    if io.stat_no_follow(path)?.kind == :link { return false }
  }

  true
}

fn Route.trace(edit self, name: Str) {
  if is_direct(name) { return }

  root = io.Folder.open_to_read("/")
  here = steps_of(io.real_path("."))
  var place = copy here
  @follow(name, root, here, edit place)
}

// A place is a list of names from the root, of which none is a link.
fn Route.follow(edit self, name: Str, root: io.Folder, here: [Text], edit place: List<Text>)
    fails io.Error {
  var steps = steps_of(name)
  if name.starts_with("/") {
    place = if is_inside(steps, here) { copy here } else { [] }
    steps.remove_range(0, place.size)
    @arrive(place, here)
  }

  for step in steps {
    if step == ".." { _ = place.pop() } else { place.push(step) }
    @arrive(place, here)

    path = place.join("/")
    stat = root.stat(path) else fail root.error(path, :missing)
    if stat.kind != :link { continue }

    @link_count += 1
    if @link_count > max_links { fail root.error(path, :invalid) }
    if is_inside(place, here) { @has_inner_link = true }
    _ = place.pop()
    @follow(
      system.decode_file_name(file_details.link_target_in(root, path)),
      root,
      here,
      edit place,
    )
  }
}

fn Route.arrive(edit self, place: [Text], here: [Text]) {
  @ends_outside = not is_inside(place, here)
  if @ends_outside { @has_left = true }
}

fn is_inside(place: [Text], folder: [Text]) -> Bool { place.first_items(folder.size) == folder }

fn steps_of(name: Str) -> List<Text> {
  name.split('/').filter(step => step != "" and step != ".").map(step => Text(step))
}
