import ./geometry { vec }
import ./samples { box, project_of }

fn overlapping() -> Project {
  project_of([(:red, box(0, 0, 100, 100)), (:green, box(50, 0, 100, 100))])
}

test "new shapes get names and ids of their own" {
  var project = overlapping()
  project.remove(1)
  for _ in 0..2 { project.add("Box", :black, project.shapes[0].track) }
  expect project.shapes.map(shape => "{shape.id} {shape.name}") == ["2 Box 2", "1 Box", "3 Box 3"]
}

test "the shape in front is the one that's picked, unless it's hidden" {
  var project = overlapping()
  frame = project.frame(2)
  project.change_shape(2, shape => shape.track.change(:set_hidden(true), frame, :this_frame))
  expect project.shape_at(0, vec(75.0, 50.0)) == 2
  expect project.shape_at(2, vec(75.0, 50.0)) == 1
  expect project.shape_at(2, vec(125.0, 50.0)) is none
}

test "a project reads back as it was saved" (page: Page) {
  project = Project { ..overlapping(), page }
  expect json.try_decode<Project>(json.encode(project)) == project
}

test "a new project is 160 by 120 mm, and so is one that was saved with no size" {
  older = json.decode<Project>(`{"title":"Old","grating":{"frames":4,"strip":5},"shapes":[]}`)
  expect older == Project("Old") and older.page == Page { width_mm: 160, height_mm: 120 }
}

test "a damaged project is refused" {
  (good, bad) = each(
    (`"frames":4`, `"frames":0`),
    (`"strip":5`, `"strip":500`),
    (`"width_mm":160`, `"width_mm":79`),
    (`"width_mm":160`, `"width_mm":150.5`),
    (`"height_mm":120`, `"height_mm":301`),
    (`"id":2`, `"id":1`),
    (`"tick":0`, `"tick":-1`),
    (`"keys":[`, `"keys":[],"old":[`),
    (`"nodes":[`, `"nodes":[],"old":[`),
  )
  expect json.try_decode<Project>(json.encode(overlapping()).replace(good, bad)) is none
}
