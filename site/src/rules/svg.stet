// Writes a sheet as an SVG file, at its true size.
import markup
import ./grating { Band }
import ./page { Area }
import ./paper { Layout }
import ./sheets { Block, Caption, Piece, Sheet, letter_height }

pub fn write(sheet: Sheet) -> Text {
  var clips: List<Html> = [clip(none, [sheet.whole_picture()], sheet.area())]
  for frame, bands in sheet.strips { clips.push(clip(frame, bands, sheet.area())) }
  layout = Layout.of(sheet.page)
  paper = layout.paper
  file: Html = """
    <svg xmlns="http://www.w3.org/2000/svg" width="{paper.width / 10}mm" height="{paper.height / 10}mm"
      viewBox="{layout.view_box()}"
      font-family="Helvetica, Arial, sans-serif" font-size="{letter_height}">
    {clips}{sheet.pieces.map(path)}{sheet.blocks.map(rect)}{sheet.captions.map(text)}</svg>
    """
  file.text()
}

pub fn bands_path(bands: [Band], area: Area) -> Text {
  bands.map(band => "M{band.left} {area.top}H{band.right}V{area.bottom}H{band.left}Z").join("")
}

// Each frame's clip has the frame's number, and the whole picture's is 0.
fn clip_number(frame: Int?) -> Int { frame.map(index => index + 1) else 0 }

fn clip(frame: Int?, bands: [Band], area: Area) -> Html {
  "<clipPath id=\"frame-{clip_number(frame)}\"><path d=\"{bands_path(bands, area)}\"/></clipPath>\n"
}

fn path(piece: Piece) -> Html {
  whole: Html = "<path fill=\"{piece.figure.ink.color}\" d=\"{piece.figure.outline.path()}\"/>"
  "<g clip-path=\"url(#frame-{clip_number(piece.frame)})\">{whole}</g>\n"
}

fn rect(block: Block) -> Html {
  "<rect x=\"{block.x}\" y=\"{block.y}\" width=\"{block.width}\" height=\"{block.height}\"/>\n"
}

fn text(caption: Caption) -> Html {
  "<text x=\"{caption.x}\" y=\"{caption.y}\">{caption.text}</text>\n"
}
