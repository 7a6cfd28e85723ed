// Reads a PDF as a printer would: from its index to its pages, and then through their operators.
// It knows only a few of those, and panics at any other, so nothing is drawn that it doesn't see.
import ./page { Page }
import ./printout { Mark, Place, Printout, Rect, Words, from_sheet, on_grid }

const tenths_in_a_point = 254.0 / 72.0

pub fn read_pdf(file: Str, page: Page) -> List<Printout> {
  catalog = object(file, between(file, "/Root ", " 0 R"))
  pages = object(file, between(catalog, "/Pages ", " 0 R"))
  kids = between(pages, "/Kids [", "]").replace(" 0 R", "")
  sheets = kids.words().list().map(kid => read_page(file, object(file, kid), page))
  expect between(pages, "/Count ", " ") == "{sheets.size}"
  sheets
}

fn between(text: Str, start: Str, end: Str) -> Text {
  (_, some(rest)) = text.cut_text(start) else panic("there's no {start}")
  (inside, some(_)) = rest.cut_text(end) else panic("{start} has no {end}")
  inside
}

fn whole_number(text: Str) -> Int { text.to_int() else panic("{text} isn't a whole number") }

// Each line of the index takes 20 bytes.
fn object(file: Str, number: Str) -> Text {
  index =
    between(file[whole_number(between(file, "startxref\n", "\n%%EOF"))..], "xref\n", "trailer")
  (_, some(lines)) = index.cut('\n') else panic("the index is empty")
  start = whole_number(lines[20 * whole_number(number)..][..10])
  expect file[start..].starts_with("{number} 0 obj\n")
  between(file[start..], "obj\n", "\nendobj")
}

fn read_page(file: Str, entry: Str, page: Page) -> Printout {
  box = between(entry, "/MediaBox [0 0 ", "]")
  [width, height] = box.words().list().filter_map(it => it.to_float()) else panic("it has no size")
  contents = object(file, between(entry, "/Contents ", " 0 R"))
  stream = between(contents, "stream\n", "\nendstream")
  expect between(contents, "/Length ", " ") == "{stream.size}"

  sheet = Printout {
    width: on_grid(width * tenths_in_a_point),
    height: on_grid(height * tenths_in_a_point),
  }

  var pen = Pen { sheet, page }, operands = List<F64>(), quoted = List<Text>()
  pen.sheet.trim_box = pen.named_box(entry, "/TrimBox")
  pen.sheet.bleed_box = pen.named_box(entry, "/BleedBox")
  for word in stream.words() {
    if word == "Tj" {
      pen.write(between(replace(edit quoted, []).join(" "), "(", ")"))
    } else if word.starts_with("(") or not quoted.is_empty() {
      quoted.push(word)
    } else if word.to_float() is some(number) {
      operands.push(number)
    } else {
      pen.obey(word, replace(edit operands, []))
    }
  }

  expect operands.is_empty() and quoted.is_empty() and pen.saved.is_empty()
  pen.sheet
}

// What `q` saves and `Q` restores.
data Style {
  scale: (F64, F64) = (1.0, 1.0),
  origin: (F64, F64) = (0.0, 0.0),
  color: Text = "#000000",
  clip: List<Rect>? = none,
}

data Pen {
  sheet: Printout,
  page: Page,
  style: Style = Style {},
  saved: List<Style> = [],
  path: List<List<Place>> = [],
  letter_height: F64 = 0.0,
  words_at: Place? = none,
}

fn Pen.obey(edit self, operator: Str, operands: [F64]) {
  match (operator, operands) {
    ("q", []) => @saved.push(@style)
    ("Q", []) => @style = @saved.pop() else panic("there's nothing to restore")
    ("cm", [across, b, c, up, x, y]) if b == 0.0 and c == 0.0 and @path.is_empty() => {
      Style { scale, origin, .. } = copy @style
      @style.origin = (origin.0 + x * scale.0, origin.1 + y * scale.1)
      @style.scale = (across * scale.0, up * scale.1)
    }
    ("g", [grey]) => @style.color = color([grey, grey, grey])
    ("rg", [_, _, _]) => @style.color = color(operands)
    ("m", [x, y]) => @path.push([@place(x, y)])
    ("l", [x, y]) => @path[@path.size - 1].push(@place(x, y))
    ("re", [x, y, width, height]) => {
      (right, bottom) = (x + width, y + height)
      @path.push([@place(x, y), @place(right, y), @place(right, bottom), @place(x, bottom)])
    }
    ("W", []) if @style.clip is none and not @path.is_empty() => {
      @style.clip = @path.map(corners => Rect.through(corners))
    }
    ("n", []) => @path.clear()
    ("f", []) if @path.size == 1 => {
      @sheet.marks.push(Mark { color: @style.color, corners: @path.remove(0), clip: @style.clip })
    }
    ("BT" | "/F1" | "ET", []) => @words_at = none
    ("Tf", [height]) => @letter_height = height

    // The page has been turned upside down, so the letters have to be too.
    ("Tm", [a, b, c, d, x, y]) if [a, b, c, d] == [1.0, 0.0, 0.0, -1.0] => @words_at = @place(x, y)
    else => panic("can't follow {operator} with {operands.size} numbers")
  }
}

fn Pen.named_box(self, entry: Str, name: Str) -> Rect? {
  if not entry.contains(name) { return none }
  numbers = between(entry, "{name} [", "]").words().list().filter_map(it => it.to_float())
  [left, bottom, right, top] = numbers else panic("a box has four numbers")
  (low, high) = (@place(left, top), @place(right, bottom))
  Rect { left: low.x, top: low.y, right: high.x, bottom: high.y }
}

fn Pen.write(edit self, text: Str) {
  height = on_grid(-@letter_height * @style.scale.1 * tenths_in_a_point)
  @sheet.words.push(Words { at: @words_at else panic("the words have no place"), height, text })
}

// A PDF measures up from the bottom of the sheet.
fn Pen.place(self, x: F64, y: F64) -> Place {
  across = (@style.origin.0 + x * @style.scale.0) * tenths_in_a_point
  up = (@style.origin.1 + y * @style.scale.1) * tenths_in_a_point
  from_sheet(@page, across, F64(@sheet.height) - up)
}

fn color(levels: [F64]) -> Text {
  "#{levels.map(level => (level * 255.0).round().to_int_clamped().hex(2)).join("")}"
}
