// A printing press made of canvases. A pixel is a tenth of a millimetre, so every strip is a whole
// number of them, and the screen adds no ghosts of its own.
import browser
import ../rules/flaws { Flaws }
import ../rules/grating { Grating, overhang }
import ../rules/page { Page }
import ../rules/project { Figure }

pub table Look | label: Str    | hint: Str {
  covered      | "Overlay on"  | "The picture, seen through the overlay's slits."
  lifted       | "Overlay off" | "The picture as it's printed, with every frame cut into strips."
  blended      | "From afar"   | "The picture as it seems once the eye has blended the stripes."
}

// `covered` is the print with the overlay on it, and has some of the paper on each side. `film` is
// for blending, and has some all round.
pub type Press {
  pub readonly page: Page,
  print: OffscreenCanvas,
  covered: OffscreenCanvas,
  film: OffscreenCanvas,
}

pub fn Press.new(page: Page) -> Press {
  Press {
    page,
    print: OffscreenCanvas(page.width(), page.height()),
    covered: OffscreenCanvas(page.width() + 2 * overhang, page.height()),
    film: OffscreenCanvas(page.width() + 2 * overhang, page.height() + 2 * overhang),
  }
}

pub fn Press.print_picture(self, grating: Grating, drawings: [List<Figure>]) {
  pen = blank(@print, "white") else return
  for frame, figures in drawings {
    pen.save()
    pen.begin_path()
    for band in grating.bands_of(@page, frame) {
      pen.rect(band.left, 0, band.width(), @page.height())
    }

    pen.clip()
    for figure in figures {
      pen.fill_style = figure.ink.color
      pen.fill(Path2D(figure.outline.path()))
    }

    pen.restore()
  }
}

// Each strip's ink creeps over its neighbours. It goes a pixel at a time, so as to leave no gaps.
pub fn Press.spread_ink(self, distance: F64) {
  pen = @print.get_context("2d") else return
  pen.global_composite_operation = :darken
  var left = distance
  while left > 0.0 {
    step = min(left, 1.0)
    pen.draw_image(@print, step, 0)
    pen.draw_image(@print, -step, 0)
    left -= step
  }
}

// `position` is how many strips the overlay has been slid to the right.
pub fn Press.show(
  self,
  screen: HTMLCanvasElement,
  grating: Grating,
  position: F64,
  expected: Flaws,
  look: Look,
) {
  pen = screen.get_context("2d") else return
  pixel = F64(@page.width()) / F64(screen.width)
  slid = position * F64(grating.strip)
  pen.reset()
  pen.scale(1.0 / pixel, F64(screen.height) / F64(@page.height()))
  match look {
    :lifted => shrink(pen, @print, 0, pixel)
    :covered => {
      @lay_overlay(grating, slid, expected)
      shrink(pen, @covered, -overhang, pixel)
    }
    :blended => @blend(pen, grating, slid, expected)
  }
}

fn Press.lay_overlay(self, grating: Grating, slid: F64, expected: Flaws) {
  pen = blank(@covered, "white") else return
  pen.draw_image(@print, overhang, 0)
  pen.translate(overhang + @page.width() / 2, @page.height() / 2)
  pen.rotate(expected.degrees().to_radians())
  pen.scale(expected.scale(), expected.scale())
  pen.translate(slid - F64(@page.width() / 2), 0)
  @draw_bars(pen, grating)
}

fn Press.draw_bars(self, pen: OffscreenCanvasRenderingContext2D, grating: Grating) {
  pen.fill_style = "black"
  for bar in grating.bars(@page) {
    pen.fill_rect(bar.left, -@page.height(), bar.width(), 3 * @page.height())
  }
}

// A browser shrinks a picture by looking at one spot for each pixel, and where those spots keep
// missing the slits it shows dark bands. This takes the average of spots all across the pixel.
fn shrink(pen: CanvasRenderingContext2D, sheet: OffscreenCanvas, left: Int, pixel: F64) {
  spots = pixel.ceil().to_int_clamped()
  for spot in 0..spots {
    pen.global_alpha = 1.0 / F64(spot + 1)
    pen.draw_image(sheet, F64(left) + pixel * ((F64(spot) + 0.5) / F64(spots) - 0.5), 0)
  }
}

// Spreads the light from each slit over the whole repeat round it. Slits whose edges fell between
// pixels would leave streaks where they meet. So here the overlay lies square on the pixels, and
// it's the print under it that's crooked, until the result is turned back on the screen.
fn Press.blend(self, screen: CanvasRenderingContext2D, grating: Grating, slid: F64, flaws: Flaws) {
  // It needs no more rows than the screen has.
  rows = (@page.height() + 2 * overhang) * screen.canvas.height / @page.height()
  if @film.height != rows { @film.height = rows }
  pen = blank(@film, "white") else return
  pen.scale(1.0, F64(rows) / F64(@page.height() + 2 * overhang))
  (x, y, angle) = (@page.width() / 2, @page.height() / 2, flaws.degrees().to_radians())
  between_pixels = slid - slid.floor()
  pen.translate(F64(overhang + x) - between_pixels, overhang + y)
  pen.scale(1.0 / flaws.scale(), 1.0 / flaws.scale())
  pen.rotate(-angle)
  pen.draw_image(@print, -x, -y)

  pen.reset_transform()
  pen.translate(F64(overhang) + slid.floor(), 0)
  @draw_bars(pen, grating)

  pen.reset_transform()
  pen.global_composite_operation = :lighten
  var lit = grating.strip
  while lit < grating.repeat() {
    step = min(lit, grating.repeat() - lit)
    pen.draw_image(@film, step, 0)
    lit += step
  }

  screen.translate(x, y)
  screen.rotate(angle)
  screen.scale(flaws.scale(), flaws.scale())
  half_a_bar = (grating.repeat() - grating.strip) / 2
  left = between_pixels - F64(overhang + x + half_a_bar)
  screen.draw_image(@film, left, -overhang - y, @film.width, 2 * (overhang + y))
}

fn blank(canvas: OffscreenCanvas, color: Str) -> OffscreenCanvasRenderingContext2D? {
  pen = try canvas.get_context("2d")
  pen.reset()
  pen.fill_style = color
  pen.fill_rect(0, 0, canvas.width, canvas.height)
  pen
}
