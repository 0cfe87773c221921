// The dates on which the observer says that the comet changed its ways. They part a diary into
// stretches, and each stretch may have its n held. Nothing here can reach an entry.
import json { Json }
import time { Date }

pub type Activity = Decimal(1)
pub type HeldActivity = Activity where 0 <= it <= 12

// `held` belongs to the stretch that the break starts, and goes wherever the break does.
pub data Break { date: Date, note: Text = "", held: HeldActivity? = none }

pub type BreakRefusal = no_date | evening_to_come | date_taken | gone

// `first_held` belongs to the stretch that no break starts.
pub type Breaks {
  pub readonly first_held: HeldActivity? = none,
  pub readonly all: List<Break> = [],
}
  // No date has two breaks.
  // allow(slow-guard): Breaks are typed one at a time, and a comet has a handful.
  claim every later in 0..@all.size {
    every earlier in 0..later { @all[earlier].date < @all[later].date }
  }

pub Breaks is Json

// What the observer has said of one stretch. It has the night of `start`, but not that of `end`,
// and the first and the last stretch lack one of those.
pub data Span {
  start: Date? = none,
  end: Date? = none,
  note: Text = "",
  held: HeldActivity? = none,
}

pub fn Span.has(self, night: Date) -> Bool {
  (@start is not some(start) or start <= night) and (@end is not some(end) or night < end)
}

pub spec fn Span.is_before(self, later: Span) -> Bool {
  @end is some(end) and later.start is some(start) and end <= start
}

pub fn Breaks.empty() -> Breaks { Breaks {} }

pub fn Breaks.on(self, date: Date) -> Break? { @all.first_where(it => it.date == date) }

// The earliest comes first.
pub fn Breaks.spans(self) -> List<Span> {
  claim result.size == @all.size + 1 and result[0].start is none and result[@all.size].end is none
  claim result[0].held == @first_held
  claim every i, it in @all {
    result[i].end == it.date and result[i + 1].start == it.date and result[i + 1].held == it.held
  }

  List.filled_by(@all.size + 1, i => {
    end = @all.get(i)?.date
    if i == 0 { return Span { end, held: @first_held } }
    Span { start: @all[i - 1].date, end, note: @all[i - 1].note, held: @all[i - 1].held }
  })
}

pub proof fn every_date_has_a_stretch(breaks: Breaks, night: Date) {
  claim any span in breaks.spans() { span.has(night) }

  prove breaks.spans()[breaks.all.find_where(it => it.date > night) else breaks.all.size].has(night)
}

pub fn Breaks.span_from(self, start: Date?) -> Span? {
  @spans().first_where(it => it.start == start)
}

pub fn Breaks.add(edit self, date: Date, note: Str) {
  claim succeeds == every it in old @all { it.date != date }
  claim succeeds or identical(self, old self)

  // The new stretch is free, and every other keeps its setting.
  claim @first_held == old @first_held
  claim fails or every it: Break {
    @all.has(it) == ((old @all).has(it) or it == Break { date, note, held: none })
  }

  if @on(date) is not none { fail BreakRefusal.date_taken }
  @insert(Break { date, note })
}

pub fn Breaks.move(edit self, from: Date, to: Date, note: Str) {
  claim succeeds == ((old self).on(from) is not none and (to == from or (old self).on(to) is none))
  claim succeeds or identical(self, old self)

  // It takes its setting along, and every other stays as it was.
  claim @first_held == old @first_held
  claim fails or every it: Break {
    @all.has(it)
      == (((old @all).has(it) and it.date != from)
        or it == Break { date: to, note, held: (old self).on(from)?.held })
  }

  held = (@on(from) else fail BreakRefusal.gone).held
  if to != from and @on(to) is not none { fail BreakRefusal.date_taken }
  @remove(from)
  @insert(Break { date: to, note, held })
}

pub fn Breaks.remove(edit self, date: Date) {
  // The earlier stretch keeps its setting, as every other does.
  claim @first_held == old @first_held
  claim every it: Break { @all.has(it) == ((old @all).has(it) and it.date != date) }

  @all.retain(it => it.date != date)
}

fn Breaks.insert(edit self, added: Break) {
  proved require every it in @all { it.date != added.date }

  @all.insert(@all.find_where(it => it.date > added.date) else @all.size, added)
}

// Holds the n of the stretch that has this start, or with none, frees it.
pub fn Breaks.hold(edit self, start: Date?, held: HeldActivity?) {
  claim succeeds == (start is not some(date) or (old self).on(date) is not none)
  claim @first_held == if start is none { held } else { old @first_held }
  claim @all.size == (old @all).size and every i, it in old @all {
    @all[i] == if it.date == start { Break { ..it, held } } else { it }
  }

  if start is some(date) {
    at = @all.find_where(it => it.date == date) else fail BreakRefusal.gone
    @all[at].held = held
  } else {
    @first_held = held
  }
}
