// The size of the book's page, and its bleed.
import ../rules/page { Bleed, Millimetres, Page, bleed_range, default_page, size_range }
import ../state/editor

const usual_sizes = [
  default_page,
  Page { width_mm: 200, height_mm: 200 },
  Page { width_mm: 148, height_mm: 210 },
  Page { width_mm: 297, height_mm: 210 },
]

pub view PageSetup() {
  live page = editor.settled.page
  var scales_drawing = false
  var is_size_refused = false
  var is_bleed_refused = false

  // These are text, so that whatever she types can be refused with its range.
  var width = ""
  var height = ""

  fn show_saved() {
    (@width, @height) = ("{@page.width_mm}", "{@page.height_mm}")
    @is_size_refused = false
  }

  fn set_size(chosen: Page) {
    editor.set_page(chosen, @scales_drawing)
    show_saved()
  }

  // Scaling to a new width and then to a new height isn't the same as scaling to both.
  fn set_typed_size() {
    match (side(@width), side(@height)) {
      (some(width_mm), some(height_mm)) => set_size(Page { width_mm, height_mm })
      else => @is_size_refused = true
    }
  }

  fn set_bleed(typed: Str) {
    chosen = bleed(typed)
    @is_bleed_refused = chosen is none
    if chosen is some(bleed_mm) { editor.set_bleed(bleed_mm) }
  }

  task follow_saved {
    restart on @page

    show_saved()
  }

  <section class="panel" id="page-setup" aria-label="Page">
    <header>
      <h2>"Page"</h2>
      <div class="segmented" role="group" aria-label="Usual sizes">
        for choice in usual_sizes key choice.width_mm {
          <button class="small" aria-pressed={choice == @page} on.click={set_size(choice)}>
            "{choice.width_mm} by {choice.height_mm}"
          </button>
        }
      </div>
    </header>
    <div class="settings">
      <form on.submit={set_typed_size()}>
        <label>"Width, mm" <input inputmode="numeric" value={edit @width}/></label>
        <label>"Height, mm" <input inputmode="numeric" value={edit @height}/></label>
        <button>"Set size"</button>
        <label class="choice">
          <input type="checkbox" checked={edit @scales_drawing}/>"Scale the drawing"
        </label>
      </form>
      <div class="bleed">
        <label>
          "Bleed, mm"
          <input
            inputmode="numeric"
            value="{editor.settled.bleed_mm}"
            on.change={set_bleed(value)}
          />
        </label>
        <label class="choice">
          <input
            type="checkbox"
            checked={editor.settled.reflects_edges}
            on.change={editor.set_reflection(checked)}
          />
          "Reflect the edges"
        </label>
      </div>
    </div>
    if @is_size_refused { <p class="alert danger" role="alert">{size_range}</p> }
    if @is_bleed_refused { <p class="alert danger" role="alert">{bleed_range}</p> }
  </section>
}

fn side(typed: Str) -> Millimetres? { Millimetres.of(try typed.trim().to_int()) }

fn bleed(typed: Str) -> Bleed? { Bleed.of(try typed.trim().to_int()) }
