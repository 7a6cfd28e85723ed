// Reads an SVG as a printer would. It panics at any tag or attribute that it doesn't know, so
// nothing can be moved, hidden or drawn without its seeing.
import html { Tag }
import ./page { Page }
import ./printout { Mark, Place, Printout, Rect, Words, from_sheet, on_grid }

// `open` has the tags round the next one, from the outermost in.
data Reader {
  page: Page,
  sheet: Printout = Printout { width: 0, height: 0 },
  origin: (F64, F64) = (0.0, 0.0),
  clips: Map<Text, List<Rect>> = Map(),
  open: List<Tag> = [],
}

pub fn read_svg(file: Str, page: Page) -> Printout {
  // The tokenizer ignores the case of a name, but a printer doesn't.
  expect file.contains(" viewBox=") and not file.contains("clippath")

  var reader = Reader { page }
  for token in html.tokens(file) {
    match token {
      :start(tag) => {
        reader.read_tag(tag)
        if not tag.is_self_closing { reader.open.push(tag) }
      }
      :end(name) => expect reader.open.pop()?.name == name
      :text(text) => if not text.is_blank() { reader.write(text) }
      :comment(_) => {}
    }
  }

  expect reader.open.is_empty()
  reader.sheet
}

fn Reader.read_tag(edit self, tag: Tag) {
  nesting = (@open.map(it => it.name) + [tag.name]).join(" ")
  match "{nesting}: {tag.attributes.map(it => it.0).sorted().join(" ")}" {
    "svg: font-family font-size height viewbox width xmlns" => @start_sheet(tag)
    "svg clippath: id" | "svg g: clip-path" | "svg text: x y" => {}
    "svg clippath path: d" => {
      name = "url(#{value(@open[1], "id")})"
      expect not @clips.has(name)
      @clips[name] = @polygons(value(tag, "d")).map(corners => Rect.through(corners))
    }
    "svg g path: d fill" | "svg g path: d fill transform" => {
      clip = @clips.get(value(@open[1], "clip-path")) else panic("there's no such clip")
      [drawn] = @polygons(value(tag, "d")) else panic("a shape is one polygon")
      corners = if tag.get("transform") is some(how) { @moved(drawn, how) } else { drawn }
      @sheet.marks.push(Mark { color: value(tag, "fill"), corners, clip })
    }
    "svg rect: height width x y" => {
      (x, y) = (number(tag, "x"), number(tag, "y"))
      (right, bottom) = (x + number(tag, "width"), y + number(tag, "height"))
      corners = [@place(x, y), @place(right, y), @place(right, bottom), @place(x, bottom)]
      @sheet.marks.push(Mark { color: "#000000", corners, clip: none })
    }
    unknown => panic("can't follow {unknown}")
  }
}

fn Reader.start_sheet(edit self, tag: Tag) {
  [x, y, width, height] = numbers(value(tag, "viewbox")) else panic("a view box has four numbers")
  @origin = (x, y)
  @sheet = Printout { width: on_grid(width), height: on_grid(height) }

  // Each unit is then a tenth of a millimetre.
  expect value(tag, "width") == "{on_grid(width / 10.0)}mm"
  expect value(tag, "height") == "{on_grid(height / 10.0)}mm"
  expect value(tag, "xmlns") == "http://www.w3.org/2000/svg"
}

fn Reader.write(edit self, text: Str) {
  expect @open.map(tag => tag.name) == ["svg", "text"]
  at = @place(number(@open[1], "x"), number(@open[1], "y"))
  @sheet.words.push(Words { at, height: on_grid(number(@open[0], "font-size")), text })
}

fn Reader.polygons(self, path: Str) -> List<List<Place>> {
  var steps: Text = path
  for letter in ["M", "L", "H", "V", "Z"] { steps = steps.replace(letter, "\n{letter}") }

  var polygons = List<List<Place>>(), corners = List<Place>(), pen = (0.0, 0.0)
  for step in steps.trim().lines() {
    pen = match (step[..1], numbers(step[1..])) {
      ("M", [x, y]) if corners.is_empty() => (x, y)
      ("L", [x, y]) if not corners.is_empty() => (x, y)
      ("H", [x]) => (x, pen.1)
      ("V", [y]) => (pen.0, y)
      ("Z", []) => {
        polygons.push(replace(edit corners, []))
        continue
      }
      else => panic("can't follow {step}")
    }

    corners.push(@place(pen.0, pen.1))
  }

  expect corners.is_empty()
  polygons
}

// A transform is about the file's own origin, so it's followed only if that's the page's corner.
fn Reader.moved(self, corners: [Place], transform: Str) -> List<Place> {
  expect @place(0.0, 0.0) == Place { x: 0, y: 0 }
  matrix =
    transform.strip_prefix("matrix(")?.strip_suffix(")") else panic("can't follow {transform}")
  [a, b, c, d, x, y] = numbers(matrix).map(on_grid) else panic("a matrix has six numbers")
  corners.map(it => Place { x: a * it.x + c * it.y + x, y: b * it.x + d * it.y + y })
}

fn Reader.place(self, x: F64, y: F64) -> Place { from_sheet(@page, x - @origin.0, y - @origin.1) }

fn value(tag: Tag, name: Str) -> Text { tag.get(name) else panic("there's no {name}") }

fn number(tag: Tag, name: Str) -> F64 {
  value(tag, name).to_float() else panic("{name} isn't a number")
}

fn numbers(text: Str) -> List<F64> {
  text.words().list().map(word => word.to_float() else panic("{word} isn't a number"))
}
