// The printed page, with the overlay sliding across it.
import browser
import icons { Icon }
import extra/zoomable { Zoomable }
import widgets/tabs
import ../state/editor
import ../state/playback
import ../state/printer
import ./fitting { Fitted }
import ./press { Look, Press }

pub view Preview() {
  var look = Look.covered

  <section class="panel preview" aria-label="On paper">
    <header>
      <h2>"On paper"</h2>
      <tabs.Tabs
        id="look"
        aria-label="How to look"
        items={Look.all}
        selected={@look}
        on.select={@look = value}
      >
        view label(tab) { {tab.label} }
      </tabs.Tabs>
    </header>
    <tabs.Panel id="look">
      <PrintedPage look={@look}/>
    </tabs.Panel>
    <Playhead/>
  </section>
}

view PrintedPage(look: Look) {
  live page = editor.settled.page
  var press = Press(editor.settled.page)
  var prints = 0
  var zoom = zoomable.Zoom.new()
  var shown_width = F64(editor.settled.page.width())
  var density = window.device_pixel_ratio

  // The canvas has no more pixels than the screen gives it, so the browser has none to skip.
  live width = (@shown_width * @density * @zoom.scale).round().to_int_clamped(4, @page.width())

  fn follow_width(canvas: HTMLElement) {
    ResizeObserver(_ => @shown_width = F64(canvas.client_width)).observe(canvas)
  }

  // It changes when the browser is zoomed, or its window is moved to another screen.
  task follow_density {
    loop {
      _ = await window.match_media("(resolution: {@density}dppx)").next_change()
      @density = window.device_pixel_ratio
    }
  }

  task print {
    restart on @page, editor.settled.grating, editor.settled_drawings, printer.expected

    if @press.page != @page { @press = Press(@page) }
    @press.print_picture(editor.settled.grating, editor.settled_drawings)
    @press.spread_ink(printer.expected.ink_spread())
    @prints += 1
  }

  task show {
    restart on @prints, playback.position, look, @width

    await next_draw()
    screen = document.element("canvas#printed-page")
    @press.show(screen, editor.project.grating, playback.position, printer.expected, look)
  }

  <Fitted size={@page.size()}>
    <Zoomable label="The printed page" zoom={edit @zoom}>
      <canvas
        id="printed-page"
        width={@width}
        height={@width * @page.height() / @page.width()}
        style.aspect-ratio="{@page.width_mm} / {@page.height_mm}"
        role="img"
        aria-label={look.hint}
        on.mount={follow_width(element)}
      ></canvas>
    </Zoomable>
  </Fitted>
}

// The slider moves in tenths of a strip.
view Playhead() {
  live grating = editor.project.grating
  live tenths = (playback.position * 10.0).round().to_int_clamped() % (@grating.frames * 10)
  live frame = @tenths / 10

  fn scrub(to: Int) { playback.scrub(F64(to) / 10.0) }

  <div class="playhead">
    <button
      class="icon play"
      aria-label={if playback.is_playing { "Pause" } else { "Play" }}
      on.click={playback.toggle()}
    >
      <Icon name={if playback.is_playing { icons.pause } else { icons.play }}/>
    </button>
    <label class="slide">
      <span class="reading" id="slid">
        "Slid {(F64(@tenths * @grating.strip) / 100.0).to_fixed(2)} mm: "
        if @tenths % 10 == 0 or playback.is_playing {
          "frame {playback.frame_shown + 1}"
        } else {
          "frames {@frame + 1} and {(@frame + 1) % @grating.frames + 1}"
        }
      </span>
      <input
        type="range"
        aria-label="Playhead"
        min="0"
        max={@grating.frames * 10 - 1}
        value={@tenths}
        on.pointerdown={scrub(@tenths)}
        on.input={scrub(value)}
      />
    </label>
    <label class="speed">
      <span class="reading">
        "{playback.frames_a_second.with_noun("frame", "frames")} a second"
      </span>
      <input
        type="range"
        aria-label="Speed"
        min="1"
        max="12"
        value={playback.frames_a_second}
        on.input={playback.set_speed(value)}
      />
    </label>
  </div>
}
