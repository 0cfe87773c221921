// What to do next: a welcome on the example, first steps in a new diary, and things to mend.
import icons { Icon }
import ../rules/readings
import ../shelf
import ./editors { Editor }

pub view Guidance() {
  if shelf.is_unreadable {
    <p class="alert danger" role="alert">
      "The diaries saved in this browser couldn’t be read. A backup can be opened from the Diaries menu."
    </p>
  }
  if shelf.has_save_failed {
    <p class="alert danger unsaved" role="alert">
      "This browser couldn’t keep your latest change. Download a backup before you close the page."
    </p>
  }
  if shelf.is_example {
    <div class="welcome">
      <p>
        "Judge a comet between two stars each night, and this diary tells its real outbursts from its changing distance. "
        <span class="muted">"This one is invented, so try anything."</span>
      </p>
      <button on.click={editors.open(:new_diary)}>"Start your own diary"</button>
    </div>
  }
  if shelf.analysis.stretches.all(it => it.curve is none) { <FirstSteps/> } else { <Uncovered/> }
}

view FirstSteps() {
  live diary = shelf.diary

  <ol class="steps">
    <Step
      title="Add an instrument"
      editor={:new_instrument}
      is_done={not @diary.instruments.is_empty()}
    >
      "Your eye, binoculars or a telescope."
    </Step>
    <Step
      title="Supply the distances"
      editor={:distances}
      is_done={not @diary.distances.rows.is_empty() and uncovered() == 0}
    >
      "From Earth and the Sun, covering every night that you log."
    </Step>
    <Step title="Log three good nights" editor={:new_entry} is_done={false}>
      "With one instrument and no haze. Then the curve appears."
    </Step>
  </ol>
}

view Step(title: Str, editor: Editor, is_done: Bool, children: view()) {
  <li class="panel" class.done={is_done}>
    if is_done {
      <Icon name={icons.circle_check} role="img" aria-label="Done"/>
    } else {
      <Icon name={icons.circle_dashed}/>
    }
    <div>
      <button class="link" on.click={editors.open(editor)}>{title}</button>
      <p class="muted">children()</p>
    </div>
  </li>
}

fn uncovered() -> Int {
  readings.measurements(shelf.diary).count(it => shelf.diary.distances.at(it.entry.night) is none)
}

view Uncovered() {
  live count = uncovered()

  if @count > 0 {
    <p class="alert warning uncovered">
      <span>
        "The table of distances leaves out {@count.with_noun("estimate", "estimates")}, which can’t be checked for outbursts. "
        <button class="link" on.click={editors.open(:distances)}>"Extend the table"</button>
      </span>
    </p>
  }
}
