// Shows the two finished sheets, and offers them to download.
import icons { Icon }
import widgets/dialog
import ../rules/cuttings { cuttings }
import ../rules/guides { letter_height }
import ../rules/narrow { Flag }
import ../rules/paper { Layout }
import ../rules/pdf
import ../rules/sheets { Sheet }
import ../rules/svg
import ../state/checks
import ../state/editor

pub view PrintDialog(on.close) {
  live picture = sheets.picture(editor.settled)
  live overlay = sheets.overlay(editor.settled.page, editor.settled.grating)
  live paper = Layout.of(editor.settled.page).paper

  fn download_pdf() {
    name = "{editor.settled.file_name()}.pdf"
    Files.download(Files.from_bytes(name, "application/pdf", pdf.write([@picture, @overlay])))
  }

  <dialog.Dialog class="print" aria-label="Print" on.close={on.close()}>
    <h2>"Two sheets make the page move"</h2>
    <Cautions/>
    <div class="pair">
      <SheetCard kind="picture" material="On white paper" sheet={@picture}/>
      <SheetCard kind="overlay" material="On clear film" sheet={@overlay}/>
    </div>
    <ol>
      <li>
        "Print both on "<b id="sheet-size">{@paper.label}</b>" at "<b>"actual size"</b>
        ", on the same printer, and compare their rulers."
      </li>
      <li>"Lay the film flat on the picture, with the four crosses on top of each other."</li>
      <li>"Slide it slowly to the right."</li>
    </ol>
    <footer>
      <button on.click={on.close()}>"Close"</button>
      <button class="primary" autofocus on.click={download_pdf()}>
        <Icon name={icons.download}/>"Download both as a PDF"
      </button>
    </footer>
  </dialog.Dialog>
}

fn shapes_in(flags: [Flag]) -> Int { Set.of(flags.map(flag => flag.shape)).size }

view Cautions() {
  live flags = checks.flags.flat_map(found => found)
  live too_thin = shapes_in(@flags.filter(flag => flag.cause == :narrow))
  live inkless = shapes_in(@flags.filter(flag => flag.cause != :narrow))
  live hatched = checks.frames_with_marks
  live short = Set.of(checks.short.flat_map(found => found.map(it => it.shape))).size

  if @too_thin > 0 {
    <Caution>
      "{@too_thin.with_noun("shape is", "shapes are")} narrower than one repeat, and could vanish."
    </Caution>
  }
  if @inkless > 0 {
    <Caution>
      "{@inkless.with_noun("shape is", "shapes are")} off the picture or squashed flat on some "
      "frames, and won't be printed there."
    </Caution>
  }
  if @hatched > 0 {
    <Caution>
      "{@hatched.with_noun("frame has", "frames have")} hatched details, which could vanish."
    </Caution>
  }
  if @short > 0 {
    <Caution>
      "{@short.with_noun("shape is", "shapes are")} short of the bleed, and could leave a white line."
    </Caution>
  }
}

view Caution(children: view()) {
  <p class="caution"><Icon name={icons.triangle_alert} class="thin"/>children()</p>
}

view SheetCard(kind: Str, material: Str, sheet: Sheet) {
  fn download() {
    name = "{editor.settled.file_name()} - {kind}.svg"
    Files.download(Files.from_bytes(name, "image/svg+xml", svg.write(sheet)))
  }

  <figure>
    <div class="paper" class.upright={Layout.of(sheet.page).paper == :a3_upright}>
      <SmallSheet sheet={sheet} aria-label="The {kind}"/>
    </div>
    <figcaption>
      <b>{material}</b>
      <button class="small" on.click={download()}>"Download the {kind} as SVG"</button>
    </figcaption>
  </figure>
}

view SmallSheet(sheet: Sheet, ...svg) {
  <svg viewBox={Layout.of(sheet.page).view_box()} role="img" ...>
    for t, tile in sheet.tiles() key t {
      for i, cutting in cuttings(sheet, tile) key i {
        <clipPath id="tile{t}-piece{i}">
          <path d={svg.bands_path(cutting.bands, tile.area)}/>
        </clipPath>
        <g clip-path="url(#tile{t}-piece{i})">
          <path
            d={cutting.piece.figure.outline.path()}
            fill={cutting.piece.figure.ink.color}
            transform="matrix({tile.matrix()})"
          />
        </g>
      }
    }
    for i, block in sheet.blocks key i {
      <rect x={block.x} y={block.y} width={block.width} height={block.height}/>
    }
    for i, caption in sheet.captions key i {
      <text x={caption.x} y={caption.y} font-size={letter_height}>{caption.text}</text>
    }
  </svg>
}
