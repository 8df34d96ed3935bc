// Your Change, Sir: a street of neon signs, and the clockwork underneath that flashes them.
import widgets/floating
import widgets/tabs
import widgets/tooltips
import ./cellar/cellar { Cellar }
import ./cellar/hand
import ./desk/chart { Chart }
import ./desk/controls { Controls }
import ./desk/receipt { Receipt }
import ./desk/report { Report }
import ./ending
import ./masthead { Masthead }
import ./play
import ./street/scene { Scene }

view Page() {
  <main class="dark" on.keydown.escape={hand.let_go()} on.keydown={controls.press_key(event)}>
    <Masthead/>
    <tabs.Panel id="streets" class="stage"><Stage key={play.visit}/></tabs.Panel>
    // Below a control, its tip would cover the hint.
    <tooltips.Tooltips placement={floating.Placement { side: :top, align: :center }} delay={500ms}/>
  </main>
}

view Stage() {
  <Scene/>
  <div class="underground">
    <Cellar/>
    if ending.act == :left_behind { <Receipt/> }
  </div>
  <div class="desk"><Report/><Controls/></div>
  <Chart/>
}
