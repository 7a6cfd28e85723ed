// A printing press made of canvases. A pixel is a tenth of a millimetre, so every strip is a whole
// number of them, and the screen adds no ghosts of its own.
import browser
import ../rules/flaws { Flaws }
import ../rules/grating { Band, Grating, overhang }
import ../rules/page { Page }
import ../rules/project { Figure }

pub table Look | label: Str    | hint: Str {
  covered      | "Overlay on"  | "The picture, seen through the overlay's slits."
  lifted       | "Overlay off" | "The picture as it's printed, with every frame cut into strips."
  blended      | "From afar"   | "The picture as it seems once the eye has blended the stripes."
}

// `covered` is the print with the overlay on it, and has some of the paper on each side. The rest
// are for blending, which gives them their sizes. `film` is what lies under the overlay, and each
// of `slits` has a column for each slit.
pub type Press {
  pub readonly page: Page,
  print: OffscreenCanvas,
  covered: OffscreenCanvas,
  film: OffscreenCanvas,
  slits: List<OffscreenCanvas>,
}

// `average` needs one, and one more each time that it halves the widest slit: 15, 7, 3, 1.
const slit_canvases = 4

pub fn Press.new(page: Page) -> Press {
  Press {
    page,
    print: OffscreenCanvas(page.width(), page.height()),
    covered: OffscreenCanvas(page.width() + 2 * overhang, page.height()),
    film: OffscreenCanvas(1, 1),
    slits: List.filled_by(slit_canvases, _ => OffscreenCanvas(1, 1)),
  }
}

pub fn Press.print_picture(self, grating: Grating, drawings: [List<Figure>]) {
  pen = blank(@print, "white") else return
  for frame, figures in drawings {
    // Frames that are alike are printed together.
    if drawings[..frame].has(figures) { continue }
    pen.save()
    pen.begin_path()
    for other in frame..drawings.size {
      if drawings[other] != figures { continue }
      for band in grating.bands_of(@page, other) {
        pen.rect(band.left, 0, band.width(), @page.height())
      }
    }

    pen.clip()
    for figure in figures {
      pen.fill_style = figure.ink.color
      pen.fill(Path2D(figure.outline.path()))
    }

    pen.restore()
  }
}

// Each strip's ink creeps over its neighbours. It goes a pixel at a time, so as to leave no gaps.
pub fn Press.spread_ink(self, distance: F64) {
  pen = @print.get_context("2d") else return
  pen.global_composite_operation = :darken
  var left = distance
  while left > 0.0 {
    step = min(left, 1.0)
    pen.draw_image(@print, step, 0)
    pen.draw_image(@print, -step, 0)
    left -= step
  }
}

// `position` is how many strips the overlay has been slid to the right.
pub fn Press.show(
  self,
  screen: HTMLCanvasElement,
  grating: Grating,
  position: F64,
  expected: Flaws,
  look: Look,
) {
  pen = screen.get_context("2d") else return
  pixel = F64(@page.width()) / F64(screen.width)
  slid = position * F64(grating.strip)
  pen.reset()
  pen.scale(1.0 / pixel, F64(screen.height) / F64(@page.height()))
  match look {
    :lifted => shrink(pen, @print, 0, pixel)
    :covered => {
      @lay_overlay(grating, slid, expected)
      shrink(pen, @covered, -overhang, pixel)
    }
    :blended => @blend(pen, grating, slid, expected)
  }
}

fn Press.lay_overlay(self, grating: Grating, slid: F64, expected: Flaws) {
  pen = blank(@covered, "white") else return
  pen.draw_image(@print, overhang, 0)
  pen.translate(overhang + @page.width() / 2, @page.height() / 2)
  pen.rotate(expected.degrees().to_radians())
  pen.scale(expected.scale(), expected.scale())
  pen.translate(slid - F64(@page.width() / 2), 0)
  pen.fill_style = "black"
  for bar in grating.bars(@page) {
    pen.fill_rect(bar.left, -@page.height(), bar.width(), 3 * @page.height())
  }
}

// A browser shrinks a picture by looking at one spot for each pixel, and where those spots keep
// missing the slits it shows dark bands. This takes the average of spots all across the pixel.
fn shrink(pen: CanvasRenderingContext2D, sheet: OffscreenCanvas, left: Int, pixel: F64) {
  spots = pixel.ceil().to_int_clamped()
  for spot in 0..spots {
    pen.global_alpha = 1.0 / F64(spot + 1)
    pen.draw_image(sheet, F64(left) + pixel * ((F64(spot) + 0.5) / F64(spots) - 0.5), 0)
  }
}

// Spreads each slit's average colour over the whole repeat round it. Slits whose edges fell between
// pixels would each get a different share. So here the overlay lies square on the pixels, and it's
// the print under it that's slid and crooked, until the result is turned back on the screen.
fn Press.blend(self, screen: CanvasRenderingContext2D, grating: Grating, slid: F64, flaws: Flaws) {
  // The film is a whole number of repeats, each with its slit on the left. It reaches past the page
  // all round, however far it's slid, and needs no more rows than the screen has.
  repeat = grating.repeat()
  spare = overhang.ceil_div(repeat) + 2
  count = spare + (@page.width() + overhang).ceil_div(repeat)
  height = @page.height() + 2 * overhang
  rows = height * screen.canvas.height / @page.height()
  resize(@film, count * repeat, rows)
  for canvas in @slits { resize(canvas, count - 1, rows) }

  // It's placed from the middle of the page, where the overlay is lined up.
  (x, y, angle) = (@page.width() / 2, @page.height() / 2, flaws.degrees().to_radians())
  (left, top) = (slid - F64(spare * repeat + x), -overhang - y)
  pen = blank(@film, "white") else return
  pen.scale(1.0, F64(rows) / F64(height))
  pen.translate(-left, -top)
  pen.scale(1.0 / flaws.scale(), 1.0 / flaws.scale())
  pen.rotate(-angle)
  pen.draw_image(@print, -x, -y)

  // The first slit is left out, since the film doesn't have the repeat round it.
  average(@film, Band { left: repeat, right: repeat + grating.strip }, repeat, @slits)

  screen.translate(x, y)
  screen.rotate(angle)
  screen.scale(flaws.scale(), flaws.scale())
  screen.image_smoothing_enabled = false
  first_repeat = left + F64(repeat + grating.strip) / 2.0
  screen.draw_image(@slits[0], first_repeat, top, (count - 1) * repeat, height)
}

// Gives the first canvas a column for each repeat, with the average of that repeat's `band` of the
// film. The other canvases are scratch. It goes by halves, since a browser rounds at each mixing,
// and mixing in one pixel after another would leave a ghost too dark.
fn average(film: OffscreenCanvas, band: Band, repeat: Int, canvases: [OffscreenCanvas]) {
  pen = canvases[0].get_context("2d") else return
  if band.width() == 1 {
    // With no smoothing, a column gets just the pixel at the middle of what's squeezed into it.
    // It's the source that's moved, since a graphics card can't place the result finely enough.
    (columns, rows) = (canvases[0].width, film.height)
    from = F64(band.left) + 0.5 - F64(repeat) / 2.0
    pen.reset()
    pen.image_smoothing_enabled = false
    return pen.draw_image(film, from, 0, columns * repeat, rows, 0, 0, columns, rows)
  }

  half = Band { left: band.right - band.width() / 2, right: band.right }
  average(film, Band { left: band.left, right: half.left }, repeat, canvases)
  average(film, half, repeat, canvases[1..])
  pen.global_alpha = F64(half.width()) / F64(band.width())
  pen.draw_image(canvases[1], 0, 0)
}

// A canvas starts afresh whenever its size is set, which is needless work on most frames.
fn resize(canvas: OffscreenCanvas, width: Int, height: Int) {
  if canvas.width != width { canvas.width = width }
  if canvas.height != height { canvas.height = height }
}

fn blank(canvas: OffscreenCanvas, color: Str) -> OffscreenCanvasRenderingContext2D? {
  pen = try canvas.get_context("2d")
  pen.reset()
  pen.fill_style = color
  pen.fill_rect(0, 0, canvas.width, canvas.height)
  pen
}
