import widgets/dialog
import widgets/tabs
import widgets/tooltips
import ./comic { Comic }
import ./epilogue { Epilogue }
import ./game
import ./notebook { Blame, Notebook }
import ./shelf { Shelf }
import ./street { Street }
import ./wheel { Wheel }

view Page() {
  <main class="light">
    <header>
      <h1>"Who Started It"</h1>
      <Shelf/>
    </header>
    <tabs.Panel id="quarrels">
      <div class="spread">
        <div class="desk"><Wheel/><Blame/></div>
        <div class="strip"><Comic version={game.version}/></div>
        <div class="street"><Street/></div>
        <div class="round"><Notebook/></div>
      </div>
    </tabs.Panel>
    if game.is_epilogue_open and game.ending is some(ending) { <Epilogue ending={ending}/> }
    <dialog.ConfirmDialog/>
    <tooltips.Tooltips/>
  </main>
}
