import icons { Icon }
import widgets/dialog { ConfirmDialog }
import widgets/tooltips { Tooltips }
import ./help_dialog { HelpDialog }
import ./log_view { LogView }
import ./chart_view { ChartView }
import ./controls { Controls }
import ./delta_dialog { DeltaDialog }
import ./game
import ./lookout_view { Lookout }
import ./places_view { PlacesView }
import ./tide_view { TideView }

type Panel = help | log | deltas

var panel: Panel? = none

// A key that's let go in a dialog may not be heard, so the boat stops first.
fn open(chosen: Panel) {
  game.halt()
  @panel = chosen
}

view Page() {
  <main
    id="game"
    tabindex="-1"
    class="dark"
    on.keydown={controls.press(event)}
    on.keyup={controls.lift(event)}
  >
    <Header/>
    <div class="boat-side">
      <Lookout/>
      <Controls/>
      <TideView/>
    </div>
    <div class="chart-side">
      <ChartView/>
      <PlacesView/>
    </div>
    if @panel is some(panel) {
      match panel {
        :help => <HelpDialog on.close={@panel = none}/>
        :log => <LogView on.close={@panel = none}/>
        :deltas => <DeltaDialog on.close={@panel = none}/>
      }
    }
    <ConfirmDialog/>
    <Tooltips/>
  </main>
}

view Header() {
  <header>
    <h1>"Sounding the Delta"</h1>
    <PanelButton opens={:help} label="How to play"><Icon name={icons.life_buoy}/></PanelButton>
    <PanelButton opens={:log} label="Log"><Icon name={icons.book_open}/></PanelButton>
    <PanelButton opens={:deltas} label="Another delta"><Icon name={icons.map}/></PanelButton>
  </header>
}

view PanelButton(opens: Panel, label: Str, children: view()) {
  <button class="ghost" aria-label={label} on.click={open(opens)}>
    children()
    <span class="wide-only">{label}</span>
  </button>
}
