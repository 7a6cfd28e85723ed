import widgets/dialog
import widgets/toasts
import widgets/tooltips
import ./state/keyboard
import ./views/too_thin { TooThin }
import ./views/short_of_bleed { ShortOfBleed }
import ./views/page_setup { PageSetup }
import ./views/printing { Printing }
import ./views/strips { Strips }
import ./views/top_bar { TopBar }
import ./views/preview { Preview }
import ./views/drawing { Drawing }
import ./views/timeline { Timeline }

view Page() {
  <div class="studio" on.keydown={keyboard.press(event)}>
    <TopBar/>
    <main>
      <div class="column">
        <Drawing/>
        <Timeline/>
      </div>
      <div class="column">
        <Preview/>
        <div class="pair">
          <Strips/>
          <Printing/>
        </div>
        <PageSetup/>
        <TooThin/>
        <ShortOfBleed/>
      </div>
    </main>
    <dialog.ConfirmDialog/>
    <toasts.ToastList/>
    <tooltips.Tooltips/>
  </div>
}
