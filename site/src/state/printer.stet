// How well the page is expected to be printed. This changes the preview, and never the files.
import storage
import ../rules/flaws { Flaws, Printer }

live slot = storage.slot("flaws", Printer.press.flaws)

pub live expected = @slot.value

pub fn expect_flaws(chosen: Flaws) { @slot.set(chosen) }
