// Writes a sheet as an SVG file, at its true size.
import markup
import ./grating { Band, picture_height }
import ./sheets {
  Block, Caption, Piece, Sheet, left_margin, letter_height, sheet_height, sheet_width, top_margin,
}

pub fn write(sheet: Sheet) -> Text {
  var clips: List<Html> = [clip(none, [sheets.whole_picture])]
  for frame, bands in sheet.strips { clips.push(clip(frame, bands)) }
  file: Html = """
    <svg xmlns="http://www.w3.org/2000/svg" width="{sheet_width / 10}mm" height="{sheet_height / 10}mm"
      viewBox="{-left_margin} {-top_margin} {sheet_width} {sheet_height}"
      font-family="Helvetica, Arial, sans-serif" font-size="{letter_height}">
    {clips}{sheet.pieces.map(path)}{sheet.blocks.map(rect)}{sheet.captions.map(text)}</svg>
    """
  file.text()
}

pub fn bands_path(bands: [Band]) -> Text {
  bands.map(band => "M{band.left} 0H{band.right}V{picture_height}H{band.left}Z").join("")
}

// Each frame's clip has the frame's number, and the whole picture's is 0.
fn clip_number(frame: Int?) -> Int { frame.map(index => index + 1) else 0 }

fn clip(frame: Int?, bands: [Band]) -> Html {
  "<clipPath id=\"frame-{clip_number(frame)}\"><path d=\"{bands_path(bands)}\"/></clipPath>\n"
}

fn path(piece: Piece) -> Html {
  whole: Html = "<path fill=\"{piece.figure.ink.color}\" d=\"{piece.figure.outline.path()}\"/>"
  "<g clip-path=\"url(#frame-{clip_number(piece.frame)})\">{whole}</g>\n"
}

fn rect(block: Block) -> Html {
  "<rect x=\"{block.x}\" y=\"{block.y}\" width=\"{block.width}\" height=\"{block.height}\"/>\n"
}

fn text(caption: Caption) -> Html {
  "<text x=\"{caption.x}\" y=\"{caption.y}\">{caption.text}</text>\n"
}
