import widgets/dialog
import widgets/shortcuts
import widgets/tabs
import widgets/tooltips
import ./blame { Blame }
import ./casefile { Progress }
import ./comic { Comic }
import ./commands
import ./editor { Editor }
import ./epilogue { Epilogue }
import ./game
import ./help { Help }
import ./links
import ./notebook { Notebook }
import ./notices { Notices }
import ./screen
import ./shelf { Shelf }
import ./street { Street }
import ./turning
import ./wheel { Wheel }

with links.Copier = links.BrowserClipboard {}

// No handler wipes a game without a yes, unless its medal is won.
claim before Progress.start_over(_, _) { dialog.confirm returned true or game.is_won returned true }

view Page() {
  var keys = shortcuts.Listener()
  var is_help_open = false

  task follow_link { links.follow() }

  <main
    class="light"
    on.keydown={
      if screen.is_editing {
        if event.key == "Escape" { screen.close_editor() }
      } else if @keys.press(event, commands.all) is some(chosen) {
        commands.run(chosen, event.repeat)
      }
    }
  >
    <header>
      <h1>"Who Started It"</h1>
      <Shelf/>
      <button on.click={@is_help_open = true}>"How to play"</button>
    </header>
    <Notices/>
    <tabs.Panel id="quarrels">
      if screen.is_editing { <Editor/> } else { <Spread/> }
    </tabs.Panel>
    if screen.is_epilogue_open and game.ending is some(ending) { <Epilogue ending={ending}/> }
    if @is_help_open { <Help on.close={@is_help_open = false}/> }
    <dialog.ConfirmDialog/>
    <tooltips.Tooltips/>
  </main>
}

view Spread() {
  <div class="spread">
    <div class="desk">
      <div class="tools">
        <button class="small" on.click={screen.open_editor()}>"New quarrel"</button>
        <button class="small" on.click={links.copy_link()}>"Copy link"</button>
        <small role="status">
          if links.is_copied { "Copied!" }
        </small>
      </div>
      <p class="premise">
        "Six neighbors, and the same six deeds every week for years. You’re the mediator. "
        <b>"Where does it begin?"</b>
      </p>
      <Wheel/>
      <Blame/>
    </div>
    <div class="strip"><Comic version={turning.version}/></div>
    <div class="street"><Street/></div>
    <div class="round"><Notebook/></div>
  </div>
}
