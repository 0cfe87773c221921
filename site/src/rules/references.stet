// Which instrument is the reference, whose scale the others are matched to.
part of analysis

// As a rule, the reference is the chosen instrument if it has been used, and otherwise the most
// used.
fn usual_reference(
  looks: [Look],
  instruments: [InstrumentId],
  chosen: InstrumentId?,
) -> InstrumentId? {
  instruments.min_by(id => {
    uses = looks.count(look => look.instrument == id)
    (not (id == chosen and uses > 0), -uses)
  })
}

// Only an instrument that has an estimate to compare with can set the scale.
pub fn Analysis.can_be_reference(self, diary: Diary, instrument: InstrumentId) -> Bool {
  diary.entries.any((_, entry) => {
    entry.instrument == instrument
      and entry.sighting is :seen(_, _, _)
      and entry.sky != :hazy
      and @distances.at(entry.night) is not none
  })
}

// Following an outburst in a new instrument mustn't set aside the nights that it rose from. So one
// that was the reference during an outburst stays so, until it's matched to the usual one. Returns
// the analysis on its scale, if there is such an instrument.
fn Sources.by_kept_reference(self, usual: Analysis) -> Analysis? {
  claim result is not some(it) or it.is_made_from(@placed, @distances, @breaks)

  for id in @instruments {
    if usual.offsets[id].is_known() { continue }
    by_this = @on_scale_of(id)
    bright = by_this.stretches.flat_map(it => likely_outburst_nights(it))
    if bright.any(night => @most_used_until(night) == id) { return by_this }
  }

  none
}

fn Sources.most_used_until(self, night: Night) -> InstrumentId? {
  usual_reference(@looks.filter(it => it.day <= night.day()), @instruments, none)
}

// The nights of the confirmed outbursts, and those that are set aside but too bright for an offset
// to explain, if there's more than one.
fn likely_outburst_nights(stretch: Stretch) -> List<Night> {
  confirmed = stretch.episodes.filter(it => it.is_confirmed()).flat_map(it => it.nights)
  too_bright =
    stretch.nights.filter(it => it.is_unusual() and not it.is_good and it.excess >= beyond_offsets)
  if too_bright.size < 2 { confirmed } else { confirmed + too_bright }
}
