// The tabs that hold everything the observer has written down.
import widgets/tabs
import ./distance_table { Distances }
import ./instruments { Instruments }
import ./log { Log }
import ./stars { Stars }
import ./stretch_list { StretchList }

table Section | label: Str {
  log         | "Log"
  stars       | "Stars"
  instruments | "Instruments"
  distances   | "Distances"
  stretches   | "Stretches"
}

pub view Records() {
  var section = Section.log

  <section class="records">
    <tabs.Tabs
      id="records"
      aria-label="Records"
      items={Section.all}
      selected={@section}
      on.select={@section = value}
    >
      view label(tab) { {tab.label} }
    </tabs.Tabs>
    <tabs.Panel id="records" class="stack">
      match @section {
        :log => <Log/>
        :stars => <Stars/>
        :instruments => <Instruments/>
        :distances => <Distances/>
        :stretches => <StretchList/>
      }
    </tabs.Panel>
  </section>
}
