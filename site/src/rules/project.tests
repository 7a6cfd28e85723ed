import ./geometry { vec }
import ./hornbill { hornbill }
import ./narrow
import ./samples { box, project_of }

fn overlapping() -> Project {
  project_of([(:red, box(0, 0, 100, 100)), (:green, box(50, 0, 100, 100))])
}

test "new shapes get names and ids of their own" {
  var project = overlapping()
  project.remove(1)
  for _ in 0..2 { project.add("Box", :black, project.shapes[0].track) }
  expect project.shapes.map(shape => "{shape.id} {shape.name}") == ["2 Box 2", "1 Box", "3 Box 3"]
}

test "the shape in front is the one that's picked, unless it's hidden" {
  var project = overlapping()
  frame = project.frame(2)
  project.change_shape(2, shape => shape.track.change(:set_hidden(true), frame, :this_frame))
  expect project.shape_at(0, vec(75.0, 50.0)) == 2
  expect project.shape_at(2, vec(75.0, 50.0)) == 1
  expect project.shape_at(2, vec(125.0, 50.0)) is none
}

test "a project reads back as it was saved" (page: Page, bleed_mm: Bleed, reflects_edges: Bool) {
  project = Project { ..overlapping(), page, bleed_mm, reflects_edges }
  expect json.try_decode<Project>(json.encode(project)) == project
}

test "a new project is 160 by 120 mm with no bleed, and so is one that was saved with no size" {
  older = json.decode<Project>(`{"title":"Old","grating":{"frames":4,"strip":5},"shapes":[]}`)
  expect older == Project("Old") and older.page == Page { width_mm: 160, height_mm: 120 }
  expect older.bleed_mm == 0
}

test "a new project's edges aren't reflected, and nor are those of one that was saved with no such setting" {
  older = json.decode<Project>(
    `{"title":"Old","grating":{"frames":4,"strip":5},"shapes":[],"bleed_mm":3}`
  )
  expect [Project("New"), hornbill(), older].all(project => not project.reflects_edges)
}

test "a damaged project is refused" {
  (good, bad) = each(
    (`"frames":4`, `"frames":0`),
    (`"strip":5`, `"strip":500`),
    (`"width_mm":160`, `"width_mm":79`),
    (`"width_mm":160`, `"width_mm":150.5`),
    (`"height_mm":120`, `"height_mm":301`),
    (`"bleed_mm":0`, `"bleed_mm":6`),
    (`"bleed_mm":0`, `"bleed_mm":-1`),
    (`"bleed_mm":0`, `"bleed_mm":2.5`),
    (`"reflects_edges":false`, `"reflects_edges":"yes"`),
    (`"id":2`, `"id":1`),
    (`"tick":0`, `"tick":-1`),
    (`"keys":[`, `"keys":[],"old":[`),
    (`"nodes":[`, `"nodes":[],"old":[`),
  )
  expect json.try_decode<Project>(json.encode(overlapping()).replace(good, bad)) is none
}

fn scaled_to(take project: Project, page: Page) -> Project {
  project.resize(page, true)
  project
}

const square = Page { width_mm: 200, height_mm: 200 }

test "a reed that's scaled to a square page moves down with the page, and is then wide enough" {
  reed = project_of([(:green, box(100, 100, 16, 200))])
  scaled = scaled_to(reed, square)
  expect scaled.figures(0)[0].outline.path() == "M125 375L145 375L145 625L125 625Z"
  expect [reed, scaled].map(
    it => narrow.flags(it.page, it.grating, 0, it.figures(0)).map(flag => flag.width)
  ) == [[16], []]
  expect scaled.grating.strip == 5
}

test "scaling in a short loop scales the keys that only a longer one shows" {
  var project = project_of([(:red, box(0, 0, 40, 80))])
  project.grating.frames = 8
  for index in 1..8 {
    project.shapes[0].track.set_key(project.frame(index), box(40 * index * index, 0, 40, 80))
  }

  project.grating.frames = 2
  project.resize(square, true)
  project.grating.frames = 8
  for index in 0..8 {
    expect project.shapes[0].track.key_on(project.frame(index))
      == box(50 * index * index, 250, 50, 100)
  }
}

test "a scaled page is centred on the new one, inside it, and touches two of its sides" (
  before: Page,
  after: Page,
) {
  whole = Project {
    ..project_of([(:red, box(0, 0, before.width(), before.height()))]),
    page: before,
  }

  nodes = scaled_to(whole, after).shapes[0].track.pose(whole.frame(0)).placed_nodes()
  (low, high) = (nodes[0].at, nodes[2].at)
  expect (low + high - after.size()).length() < 0.001
  expect min(low.x, low.y).is_near(0.0, 0.001)
  expect ((high.x - low.x) / (high.y - low.y)).is_near(before.size().x / before.size().y, 0.001)
}

test "every node on every frame is scaled, though its shape is turned or between keys" {
  scaled = scaled_to(hornbill(), Page { width_mm: 300, height_mm: 90 })
  frame = scaled.frame(each(0..4))
  for i, shape in hornbill().shapes {
    after = scaled.shapes[i].track.pose(frame).placed_nodes()
    for j, node in shape.track.pose(frame).placed_nodes() {
      expect (after[j].at - (node.at * 0.75 + vec(900.0, 0.0))).length() < 0.001
      expect after[j].is_corner == node.is_corner
    }
  }
}

expect scaled_to(hornbill(), default_page) == hornbill()
