import widgets/tooltips { Tooltips }
import ./places_view { PlacesView }
import ./tide_view { TideView }
import ./chart_view { ChartView }
import ./controls { Controls }
import ./lookout_view { Lookout }

view Page() {
  <main
    id="game"
    tabindex="-1"
    class="dark"
    on.keydown={controls.press(event)}
    on.keyup={controls.lift(event)}
  >
    <header><h1>"Sounding the Delta"</h1></header>
    <div class="boat-side">
      <Lookout/>
      <Controls/>
      <TideView/>
    </div>
    <div class="chart-side">
      <ChartView/>
      <PlacesView/>
    </div>
    <Tooltips/>
  </main>
}
