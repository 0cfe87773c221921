// The bar along the top of the page.
import icons { Drawing, Icon }
import storage
import ../shelf
import ./diaries { DiaryMenu }

// Red light spares an observer's dark-adapted eyes. The style sheet looks for its button's state.
live is_red = storage.slot("red-light", false)

pub view TopBar() {
  <header class="bar">
    <span class="title"><img src="/comet.svg" alt=""/><span>"Comet Brightness Diary"</span></span>
    <IconButton
      label="Undo"
      icon={icons.undo_2}
      disabled={not shelf.can_undo}
      on.click={shelf.undo_change()}
    />
    <IconButton
      label="Redo"
      icon={icons.redo_2}
      disabled={not shelf.can_redo}
      on.click={shelf.redo_change()}
    />
    <IconButton
      id="red-light"
      label="Red light"
      icon={icons.flashlight}
      aria-pressed={@is_red.value}
      on.click={@is_red.set(not @is_red.value)}
    />
    <DiaryMenu/>
    <RedFilter/>
  </header>
}

view RedFilter() {
  <svg class="sr-only" aria-hidden="true">
    <filter id="red-only" color-interpolation-filters="sRGB">
      <feColorMatrix values="0.3 0.55 0.1 0 0  0 0 0 0 0  0 0 0 0 0  0 0 0 1 0"/>
    </filter>
  </svg>
}

view IconButton(label: Str, icon: Drawing, ...button) {
  <button class="ghost icon" aria-label={label} data-tip={label} ...><Icon name={icon}/></button>
}
