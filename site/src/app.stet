// A diary of a comet's brightness. The rules are in rules/, what's saved is in shelf.stet, and the
// parts of the page are in views/.
import widgets/tooltips
import ./shelf
import ./views/chart { Chart }
import ./views/episodes { Episodes }
import ./views/figures { Figures }
import ./views/log { Log }
import ./views/visibility { Visibility }
import ./views/words

view Page() {
  <div class="page">
    <header class="bar">
      <span class="title"><img src="/comet.svg" alt=""/>"Comet Brightness Diary"</span>
    </header>
    <main>
      <Heading/>
      <Figures/>
      <Chart/>
      <div class="findings"><Episodes/><Visibility/></div>
      <section class="panel"><Log/></section>
    </main>
    <tooltips.Tooltips delay={50ms}/>
  </div>
}

view Heading() {
  live nights = Set.of(shelf.diary.entries.values().map(entry => entry.night)).keys()

  <header class="heading">
    <hgroup>
      <h1>{shelf.diary.comet}</h1>
      if @nights.min() is some(first) and @nights.max() is some(last) {
        <p>"{@nights.size.with_noun("night", "nights")} logged, {words.span(first, last)}"</p>
      }
    </hgroup>
  </header>
}
