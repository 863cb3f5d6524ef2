import icons { Icon }
import ./views/areas { Areas }
import ./views/guides { Guides }
import ./views/settings { Settings }
import ./views/stage { Stage }
import ./views/wording { Wording }

view Page() {
  <div class="app">
    <header>
      <h1><Icon name={icons.watch}/>"Watch Back Engraving Proof"</h1>
    </header>
    <main class="workbench">
      <Wording/>
      <Stage/>
      <div class="panel"><Areas/><Guides/><Settings/></div>
    </main>
  </div>
}
