// Writes sheets as the pages of a PDF, at their true size. Everything in it is a vector, and the
// overlay's bars are plain black, so a press needs only one plate for them.
import ./cuttings { cuttings }
import ./grating { Band }
import ./guides { letter_height }
import ./page { Area }
import ./paper { Layout }
import ./project { Figure }
import ./sheets { Sheet }

// A PDF measures in points, of which there are 72 to an inch.
fn points(length: Int) -> Text { (F64(length) * 72.0 / 254.0).to_fixed(8) }

pub fn write(pages: [Sheet]) -> Text {
  // Objects are numbered from 1. After these three, each page has one and its drawing has another.
  kids = List.filled_by(pages.size, i => "{4 + 2 * i} 0 R").join(" ")
  var objects: List<Text> = [
    "<< /Type /Catalog /Pages 2 0 R /ViewerPreferences << /PrintScaling /None >> >>",
    "<< /Type /Pages /Kids [{kids}] /Count {pages.size} >>",
    "<< /Type /Font /Subtype /Type1 /BaseFont /Helvetica >>",
  ]

  for sheet in pages {
    paper = Layout.of(sheet.page).paper
    objects.push("""
      << /Type /Page /Parent 2 0 R /MediaBox [0 0 {points(paper.width)} {points(paper.height)}]{boxes(sheet)}
      /Resources << /Font << /F1 3 0 R >> >> /Contents {objects.size + 2} 0 R >>
      """)
    content = drawing(sheet)
    objects.push("<< /Length {content.size} >>\nstream\n{content}\nendstream")
  }

  with_index(objects)
}

// These tell a press where to cut, and how far past that the ink goes.
fn boxes(sheet: Sheet) -> Text {
  if sheet.bleed_mm == 0 { return "" }
  layout = Layout.of(sheet.page)
  "\n/TrimBox {rectangle(sheet.page.trimmed(), layout)}\n/BleedBox {rectangle(sheet.area(), layout)}"
}

// A box is measured from the sheet's bottom left corner.
fn rectangle(area: Area, layout: Layout) -> Text {
  (x, y) = (layout.left_margin, layout.paper.height - layout.top_margin)
  "[{[x + area.left, y - area.bottom, x + area.right, y - area.top].map(points).join(" ")}]"
}

fn with_index(objects: [Text]) -> Text {
  var file = "%PDF-1.6\n", index = "xref\n0 {objects.size + 1}\n0000000000 65535 f \n"
  for i, object in objects {
    index += "{file.size.zero_pad(10)} 00000 n \n"
    file += "{i + 1} 0 obj\n{object}\nendobj\n"
  }

  trailer = "trailer\n<< /Size {objects.size + 1} /Root 1 0 R >>"
  "{file}{index}{trailer}\nstartxref\n{file.size}\n%%EOF\n"
}

fn drawing(sheet: Sheet) -> Text {
  // From here on, places are the picture's own, with y running down the page.
  layout = Layout.of(sheet.page)
  origin = "{points(layout.left_margin)} {points(layout.paper.height - layout.top_margin)}"
  var lines: List<Text> = ["{points(1)} 0 0 {points(-1)} {origin} cm"]
  for tile in sheet.tiles() {
    for cutting in cuttings(sheet, tile) {
      lines += ["q", clip(cutting.bands, tile.area)]
      if tile.is_reflection() { lines.push("{tile.matrix()} cm") }
      lines += [fill(cutting.piece.figure), "Q"]
    }
  }

  lines.push("0 g")
  for block in sheet.blocks {
    lines.push("{block.x} {block.y} {block.width} {block.height} re f")
  }

  for caption in sheet.captions {
    place = "1 0 0 -1 {caption.x} {caption.y} Tm"
    lines.push("BT /F1 {letter_height} Tf {place} ({caption.text}) Tj ET")
  }

  lines.join("\n")
}

fn clip(bands: [Band], area: Area) -> Text {
  height = area.bottom - area.top
  "{bands.map(band => "{band.left} {area.top} {band.width()} {height} re").join("\n")} W n"
}

fn fill(figure: Figure) -> Text {
  channels = [1, 3, 5].map(at => {
    level = figure.ink.color[at..at + 2].parse_digits(16) else panic("an ink isn't #rrggbb")
    (F64(level) / 255.0).to_fixed(3)
  })

  corners = figure.outline.points.map(point => "{point.x} {point.y}")
  "{channels.join(" ")} rg {corners[0]} m {corners[1..].join(" l ")} l f"
}
