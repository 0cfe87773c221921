// The diaries that this browser keeps, and all that's worked out from the open one.
import json { Json }
import locale
import storage
import time { Date }
import ./rules/analysis { Analysis }
import ./rules/diary { Diary }
import ./rules/example
import ./rules/forecast { Forecast }

// The example is only saved once it's been changed.
const example_id = 0

data Shelf is Json { diaries: Map<Int, Diary> = Map(), last_opened: Int = example_id }

live store = storage.slot("comet-diaries", Shelf {})

var fresh_example = example.diary_until(tonight()) catch _ { panic("the example breaks a rule") }
var chosen = @store.value.last_opened

pub live open_id = if @store.value.diaries.has(@chosen) { @chosen } else { example_id }
pub live is_example = @open_id == example_id
pub live diary: Diary = @store.value.diaries.get(@open_id) else @fresh_example
pub live analysis = Analysis.of(@diary)
pub live outlook = Forecast.of(@diary, @analysis)

// A night keeps its evening's date until the next noon.
pub fn tonight() -> Date {
  locale.local_date(Clock.now() - 12h) else panic("the clock is out of range")
}
