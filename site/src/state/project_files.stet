// Starting another project, and keeping one as a file.
import json
import widgets/dialog
import widgets/toasts
import ../rules/hornbill { hornbill }
import ../rules/page { bleed_range, size_range }
import ../rules/project { Project }
import ./editor
import ./playback
import ./tools

pub fn save() {
  name = "{editor.settled.file_name()}.json"
  Files.download(Files.from_bytes(name, "application/json", json.encode(editor.settled)))
}

pub action open(file: File) {
  queue if running

  text = await Files.read_text(file) else ""
  opened = json.decode<Project>(text) catch e {
    toasts.show("{Files.name(file)} {refusal(e.path)}", kind: :error)
    return
  }

  await switch_to(opened)
}

// `path` is the part of the file that couldn't be read.
fn refusal(path: Str) -> Text {
  if path.starts_with("page") { return "can't be opened. {size_range}" }
  if path == "bleed_mm" { return "can't be opened. {bleed_range}" }
  "isn't a drawing that was saved here."
}

pub action start(fresh: Project) {
  skip if running

  await switch_to(fresh)
}

// The browser keeps only one project, and Undo doesn't outlast a reload, so this asks first.
fn switch_to(next: Project) {
  has_own_work = not editor.settled.shapes.is_empty() and editor.settled != hornbill()
  if has_own_work {
    question = "Replace “{editor.settled.file_name()}”?"
    detail = "To keep it, save it as a file first."
    if not await dialog.confirm(question, detail: detail, accept: "Replace") { return }
  }

  editor.change(it => it = next)
  editor.select(none)
  playback.go_to_frame(0)
  tools.pick(if next.shapes.is_empty() { :freehand } else { :move })
}
