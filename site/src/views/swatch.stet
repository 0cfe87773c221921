import ../rules/diary { InstrumentId }
import ../shelf

// Returns which of the style sheet's six tones an instrument has.
pub fn tone(instrument: InstrumentId) -> Int {
  (shelf.diary.instruments.keys().find(instrument) else 0) % 6
}

pub fn instrument_name(instrument: InstrumentId) -> Text {
  shelf.diary.instruments.get(instrument)?.name else ""
}

pub view Swatch(instrument: InstrumentId, is_hollow: Bool = false) {
  <span class="swatch tone-{tone(instrument)}" class.hollow={is_hollow}></span>
}

pub view InstrumentLabel(instrument: InstrumentId) {
  <span class="label"><Swatch instrument={instrument}/>{instrument_name(instrument)}</span>
}
