import icons { Icon }
import widgets/menus
import ../state/exporting
import ../state/keyboard
import ../state/pasting
import ../state/commands
import ../state/desk

pub view Toolbar() {
  <header class="toolbar">
    <h1>
      <svg viewBox="0 0 40 24" width="40" aria-hidden="true">
        <path d="M39 21H12A9 9 0 1 1 21 12a5 5 0 0 1-9 3"/>
      </svg>
      "Outline Unrolled"
    </h1>
    <div class="segmented" role="group" aria-label="Outline">
      for source in desk.sources key source.title() {
        <button aria-pressed={source == desk.source} on.click={commands.open(source)}>
          {source.title()}
        </button>
      }
    </div>
    <button class="primary" on.click={pasting.paste()}>
      <Icon name={icons.clipboard_paste}/>"Paste an outline"
    </button>
    <div class="tools">
      <button class="ghost" aria-pressed={desk.is_reversed} on.click={commands.reverse()}>
        <Icon name={icons.repeat}/>"Reverse direction"
      </button>
      <button
        class="ghost icon"
        aria-label="Undo"
        data-tip="Undo"
        disabled={not desk.can_undo}
        on.click={commands.travel(is_back: true)}
      >
        <Icon name={icons.undo_2}/>
      </button>
      <button
        class="ghost icon"
        aria-label="Redo"
        data-tip="Redo"
        disabled={not desk.can_redo}
        on.click={commands.travel(is_back: false)}
      >
        <Icon name={icons.redo_2}/>
      </button>
      <button
        class="ghost icon"
        aria-label="Help"
        data-tip="How to read it"
        on.click={keyboard.show_help(true)}
      >
        <Icon name={icons.circle_question_mark}/>
      </button>
      <MoreMenu/>
    </div>
  </header>
}

view MoreMenu() {
  <menus.Menu class="ghost icon" aria-label="More">
    view label() { <Icon name={icons.ellipsis}/> }
    <menus.MenuItem on.click={pasting.edit_points()}>"Edit the points"</menus.MenuItem>
    <menus.MenuItem on.click={exporting.download_svg()}>"Download as SVG"</menus.MenuItem>
    <menus.MenuItem on.click={exporting.copy_checklist()}>"Copy the list to check"</menus.MenuItem>
    if desk.can_restore {
      <menus.MenuItem on.click={desk.restore()}>"Restore {desk.source.title()}"</menus.MenuItem>
    }
  </menus.Menu>
}
