import ./geometry { vec }
import ./hornbill { hornbill }

type Row = Int where 0 <= it < picture_height

test "each place on the picture has the colour of the frame whose turn it is" (
  grating: Grating,
  y: Row,
) {
  project = Project { ..hornbill(), grating }
  (sheet, drawings) = (picture(project), project.drawings())
  for x in y % 37..picture_width by 37 {
    place = vec(F64(x), F64(y)) + 0.5
    printed = sheet.pieces.last_where(piece => {
      sheet.bands_for(piece).any(band => band.has(x)) and piece.figure.outline.contains(place)
    })

    drawn =
      drawings[x / grating.strip % grating.frames].last_where(it => it.outline.contains(place))
    expect printed?.figure.ink == drawn?.ink
  }
}

test "the overlay fits on its sheet with 10 mm to spare" (grating: Grating) {
  for block in overlay(grating).blocks {
    expect 100 <= left_margin + block.x <= sheet_width - 100 - block.width
    expect 100 <= top_margin + block.y <= sheet_height - 100 - block.height
  }
}
