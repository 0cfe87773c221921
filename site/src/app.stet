// A diary of a comet's brightness. The rules are in rules/, what's saved is in shelf.stet, and the
// parts of the page are in views/.
import icons { Icon }
import widgets/dialog
import widgets/toasts
import widgets/tooltips
import ./shelf
import ./views/chart { Chart }
import ./views/editors { OpenEditor }
import ./views/episodes { Episodes }
import ./views/figures { Figures }
import ./views/guidance { Guidance }
import ./views/records { Records }
import ./views/top_bar { TopBar }
import ./views/visibility { Visibility }
import ./views/words

// Deleting a diary is the one step that Undo can't take back.
claim before shelf.discard(_) { dialog.confirm returned true }

view Page() {
  <div class="page">
    <TopBar/>
    <main key={shelf.open_id}>
      <Heading/>
      <Guidance/>
      if not shelf.diary.entries.is_empty() {
        <Figures/>
        <Chart/>
        <div class="findings"><Episodes/><Visibility/></div>
      }
      <Records/>
    </main>
    <footer class="muted">
      "Your diaries stay in this browser. Download a backup now and then, from the Diaries menu."
    </footer>
    <OpenEditor/>
    <dialog.ConfirmDialog/>
    <toasts.ToastList/>
    <tooltips.Tooltips delay={50ms}/>
  </div>
}

view Heading() {
  live nights = Set.of(shelf.diary.entries.values().map(entry => entry.night)).keys()

  <header class="heading">
    <hgroup>
      <h1>{shelf.diary.comet}</h1>
      if @nights.min() is some(first) and @nights.max() is some(last) {
        <p>"{@nights.size.with_noun("night", "nights")} logged, {words.span(first, last)}"</p>
      }
    </hgroup>
    <button class="primary" on.click={editors.open(:new_entry)}>
      <Icon name={icons.telescope}/>"Log a night"
    </button>
  </header>
}
