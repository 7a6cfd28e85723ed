// The flaws of printing to try the page against.
import ../rules/flaws { Flaws, Printer }
import ../state/editor
import ../state/printer { expect_flaws }
import ./controls { Slider }

fn hundredths(amount: Int) -> Text { (F64(amount) / 100.0).to_fixed(2) }

pub view Printing() {
  live now = printer.expected
  live sharpness = @now.sharpness(editor.project.page, editor.project.grating)
  live percent = (@sharpness * 100.0).round().to_int_clamped(0, 100)

  <section class="panel" aria-label="Print flaws">
    <h2>"Print flaws"</h2>
    <div class="segmented fills" role="group" aria-label="Printer">
      for choice in Printer.all {
        <button
          class="small"
          aria-pressed={@now == choice.flaws}
          on.click={expect_flaws(choice.flaws)}
        >
          {choice.label}
        </button>
      }
    </div>
    <Slider
      label="Ink spread"
      reading="{hundredths(@now.spread)} mm"
      amount={@now.spread}
      least={0}
      most={30}
      on.slide={expect_flaws(Flaws { ..@now, spread: value })}
    />
    <Slider
      label="Crooked overlay"
      reading="{hundredths(@now.tilt)}°"
      amount={@now.tilt}
      least={0}
      most={100}
      on.slide={expect_flaws(Flaws { ..@now, tilt: value })}
    />
    <Slider
      label="Overlay size error"
      reading="{hundredths(@now.misfit)}%"
      amount={@now.misfit}
      least={-100}
      most={100}
      on.slide={expect_flaws(Flaws { ..@now, misfit: value })}
    />
    <p class="note" id="sharpness">
      <b>"{@percent}% sharp."</b>" {advice(@percent)}"
    </p>
  </section>
}

table advice(percent: Int) -> Str {
  100     => "Each slit shows just one frame."
  80..=99 => "The other frames barely show."
  50..=79 => "Ghosts of the other frames show. Wider strips help."
  else    => "The frames run together. Try wider strips, or a better printer."
}
