// The size of the book's page.
import ../rules/page { Millimetres, Page, default_page, size_range }
import ../state/editor

const usual_sizes = [
  default_page,
  Page { width_mm: 200, height_mm: 200 },
  Page { width_mm: 148, height_mm: 210 },
  Page { width_mm: 297, height_mm: 210 },
]

pub view PageSetup() {
  live page = editor.settled.page
  var scales_drawing = false
  var refusal: Text? = none

  // These are text, so that whatever she types can be refused with its range.
  var width = ""
  var height = ""

  fn show_saved() {
    (@width, @height) = ("{@page.width_mm}", "{@page.height_mm}")
    @refusal = none
  }

  fn set_size(chosen: Page) {
    editor.set_page(chosen, @scales_drawing)
    show_saved()
  }

  // Scaling to a new width and then to a new height isn't the same as scaling to both.
  fn set_typed_size() {
    match (side(@width), side(@height)) {
      (some(width_mm), some(height_mm)) => set_size(Page { width_mm, height_mm })
      else => @refusal = size_range
    }
  }

  task follow_saved {
    restart on @page

    show_saved()
  }

  <section class="panel" id="page-setup" aria-label="Page">
    <header>
      <h2>"Page"</h2>
      <div class="segmented" role="group" aria-label="Usual sizes">
        for choice in usual_sizes key choice.width_mm {
          <button class="small" aria-pressed={choice == @page} on.click={set_size(choice)}>
            "{choice.width_mm} by {choice.height_mm}"
          </button>
        }
      </div>
    </header>
    <div class="settings">
      <form on.submit={set_typed_size()}>
        <label>"Width, mm" <input inputmode="numeric" value={edit @width}/></label>
        <label>"Height, mm" <input inputmode="numeric" value={edit @height}/></label>
        <button>"Set size"</button>
        <label class="choice">
          <input type="checkbox" checked={edit @scales_drawing}/>"Scale the drawing"
        </label>
      </form>
    </div>
    if @refusal is some(why) { <p class="alert danger" role="alert">{why}</p> }
  </section>
}

fn side(typed: Str) -> Millimetres? { Millimetres.of(try typed.trim().to_int()) }
