// Writes a sheet as an SVG file, at its true size.
import markup
import ./cuttings { cuttings }
import ./grating { Band }
import ./guides { Block, Caption, letter_height }
import ./page { Area }
import ./paper { Layout }
import ./project { Figure }
import ./sheets { Sheet }
import ./tiles { Tile }

pub fn write(sheet: Sheet) -> Text {
  var clips = List<Html>(), paths = List<Html>()
  for index, tile in sheet.tiles() {
    clips.push(clip(clip_number(index, none), [sheet.full_width()], tile))
    for frame, bands in sheet.strips { clips.push(clip(clip_number(index, frame), bands, tile)) }
    for cutting in cuttings(sheet, tile) {
      paths.push(path(clip_number(index, cutting.piece.frame), cutting.piece.figure, tile))
    }
  }

  layout = Layout.of(sheet.page)
  paper = layout.paper
  file: Html = """
    <svg xmlns="http://www.w3.org/2000/svg" width="{paper.width / 10}mm" height="{paper.height / 10}mm"
      viewBox="{layout.view_box()}"
      font-family="Helvetica, Arial, sans-serif" font-size="{letter_height}">
    {clips}{paths}{sheet.blocks.map(rect)}{sheet.captions.map(text)}</svg>
    """
  file.text()
}

pub fn bands_path(bands: [Band], area: Area) -> Text {
  bands.map(band => "M{band.left} {area.top}H{band.right}V{area.bottom}H{band.left}Z").join("")
}

// A clip's tens are its tile's number. Its units are its frame's, or 0 if it's the whole tile.
fn clip_number(tile: Int, frame: Int?) -> Int { 10 * tile + (frame.map(index => index + 1) else 0) }

fn clip(number: Int, bands: [Band], tile: Tile) -> Html {
  inside = tile.crop(bands)
  if inside.is_empty() { return "" }
  "<clipPath id=\"frame-{number}\"><path d=\"{bands_path(inside, tile.area)}\"/></clipPath>\n"
}

fn path(number: Int, figure: Figure, tile: Tile) -> Html {
  (color, outline) = (figure.ink.color, figure.outline.path())
  whole: Html = if tile.is_reflection() {
    "<path fill=\"{color}\" d=\"{outline}\" transform=\"matrix({tile.matrix()})\"/>"
  } else {
    "<path fill=\"{color}\" d=\"{outline}\"/>"
  }

  "<g clip-path=\"url(#frame-{number})\">{whole}</g>\n"
}

fn rect(block: Block) -> Html {
  "<rect x=\"{block.x}\" y=\"{block.y}\" width=\"{block.width}\" height=\"{block.height}\"/>\n"
}

fn text(caption: Caption) -> Html {
  "<text x=\"{caption.x}\" y=\"{caption.y}\">{caption.text}</text>\n"
}
