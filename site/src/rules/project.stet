// All that an illustrator makes and saves.
import json { Json }
import ./geometry { Vec }
import ./grating { FrameCount, Grating }
import ./ink { Ink }
import ./outline { Outline }
import ./page { Bleed, Page, default_page }
import ./track { Frame, Track }

pub data Shape { key id: Int, name: Text, ink: Ink, track: Track }
pub Shape is Json

// The shapes are listed from back to front.
pub data Project {
  title: Text,
  grating: Grating,
  shapes: List<Shape>,
  page: Page = default_page,
  bleed_mm: Bleed = 0,
  reflects_edges: Bool = false,
} where Set.of(shapes.map(shape => shape.id)).size == shapes.size

pub Project is Json

// A shape as it appears on one frame.
pub data Figure { key id: Int, ink: Ink, outline: Outline }

fn Shape.figure(self, frame: Frame) -> Figure? {
  Figure { id: @id, ink: @ink, outline: try @track.outline(frame) }
}

pub fn Project.new(title: Str, frames: FrameCount = 4) -> Project {
  Project { title, grating: Grating { frames, strip: 5 }, shapes: [] }
}

pub fn Project.file_name(self) -> Text {
  if @title.is_blank() { "Untitled" } else { @title.trim() }
}

pub fn Project.frame(self, index: Int) -> Frame { Frame { index, count: @grating.frames } }

// Each shape's figure on a frame, or none if it's hidden there.
pub fn Project.layers(self, index: Int) -> List<Figure?> {
  claim result.size == @shapes.size

  @shapes.map(shape => shape.figure(@frame(index)))
}

// What's drawn on a frame, from back to front.
pub fn Project.figures(self, index: Int) -> List<Figure> { @layers(index).filter_map(it => it) }

// What's drawn on each frame.
pub fn Project.drawings(self) -> List<List<Figure>> {
  List.filled_by(@grating.frames, index => @figures(index))
}

// The id of the frontmost shape there.
pub fn Project.shape_at(self, index: Int, place: Vec) -> Int? {
  @figures(index).last_where(figure => figure.outline.contains(place))?.id
}

// Puts a shape in front of the others, and returns its id. A name that's taken gets a number.
pub fn Project.add(edit self, name: Str, ink: Ink, track: Track) -> ignorable Int {
  var id = 1
  while @shapes.any(shape => shape.id == id) { id += 1 }
  @shapes.push(Shape { id, name: @unused_name(name), ink, track })
  id
}

fn Project.unused_name(self, wanted: Str) -> Text {
  var name: Text = wanted, number = 1
  while @shapes.any(shape => shape.name == name) {
    number += 1
    name = "{wanted} {number}"
  }

  name
}

// allow(slow-guard): a project has only dozens of shapes.
pub fn Project.remove(edit self, id: Int) { @shapes.retain(shape => shape.id != id) }

// allow(slow-guard): a project has only dozens of shapes.
pub fn Project.resize(edit self, page: Page, scales_drawing: Bool) {
  spec before = old self

  // Only the page and the shapes can change, so the strips never do.
  claim identical(self, Project { ..before, page, shapes: @shapes })
  claim scales_drawing or identical(@shapes, before.shapes)

  // Scaling loses no shape, key or pose.
  claim @shapes.size == before.shapes.size
  claim every i, shape in before.shapes {
    identical(@shapes[i], Shape { ..shape, track: @shapes[i].track })
      and (not scales_drawing
        or @shapes[i].track.is_scaled_from(shape.track, before.page.fit_to(page)))
  }

  if scales_drawing {
    fit = @page.fit_to(page)
    @shapes = @shapes.map(shape => Shape { ..shape, track: shape.track.scaled(fit) })
  }

  @page = page
}

// This does nothing if the shape has gone.
pub fn Project.change_shape(edit self, id: Int, change: fn(edit Shape)) {
  index = @shapes.find_where(shape => shape.id == id) else return

  change(edit @shapes[index])
}
