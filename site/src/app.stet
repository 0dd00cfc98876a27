import icons { Icon }
import widgets/dialog { ConfirmDialog }
import widgets/toasts { ToastList }
import widgets/tooltips { Tooltips }
import ./chart_view { ChartView }
import ./controls { Controls }
import ./delta_dialog { DeltaDialog }
import ./double_clicks
import ./ending_dialog { EndingDialog }
import ./exporting
import ./game
import ./help_dialog { HelpDialog }
import ./log_view { LogView }
import ./lookout_view { Lookout }
import ./passage_view { PassageView }
import ./places_view { PlacesView }
import ./rules/backlog { Backlog }
import ./saving
import ./sounds
import ./tide_view { TideView }

// The only chart that's ever torn up is the one that the person was asked about.
claim before saving.start_again(number) {
  dialog.confirm(title: "Tear up your chart of delta no. {number}?") returned true
}

claim never uses Backlog.tear_up except [saving.start_again]

type Panel = help | log | deltas | ending

var panel: Panel? = none

// A key that's let go in a dialog may not be heard, so the boat stops first.
fn open(chosen: Panel) {
  game.halt()
  @panel = chosen
}

task show_ending {
  run while game.is_ending_due and @panel is none

  await sleep(3s)
  chart_view.show_all()
  open(:ending)
  game.note_ending_shown()
}

view Page() {
  <main
    id="game"
    tabindex="-1"
    class="dark"
    on.mount={double_clicks.listen()}
    on.keydown={controls.press(event)}
    on.keyup={controls.lift(event)}
  >
    <Header/>
    <div class="boat-side">
      <Lookout/>
      <Controls/>
      <TideView/>
    </div>
    <div class="chart-side">
      <PassageView/>
      <ChartView/>
      <PlacesView/>
    </div>
    if @panel is some(panel) {
      match panel {
        :ending => <EndingDialog on.close={@panel = none} on.move_on={open(:deltas)}/>
        :help => <HelpDialog on.close={@panel = none}/>
        :log => <LogView on.close={@panel = none}/>
        :deltas => <DeltaDialog on.close={@panel = none}/>
      }
    }
    <ConfirmDialog/>
    <ToastList/>
    <Tooltips/>
  </main>
}

view Header() {
  live sound_label = if sounds.is_on { "Mute" } else { "Unmute" }

  <header>
    <h1>"Sounding the Delta"</h1>
    <Tool label="How to play" on.press={open(:help)}><Icon name={icons.life_buoy}/></Tool>
    <Tool label="Log" on.press={open(:log)}><Icon name={icons.book_open}/></Tool>
    <Tool label="Download chart" on.press={exporting.download_chart()}>
      <Icon name={icons.download}/>
    </Tool>
    <Tool label="Another delta" on.press={open(:deltas)}><Icon name={icons.map}/></Tool>
    <button
      class="ghost icon"
      aria-label={@sound_label}
      data-tip={@sound_label}
      on.click={sounds.toggle()}
    >
      <Icon name={if sounds.is_on { icons.volume_2 } else { icons.volume_x }}/>
    </button>
  </header>
}

view Tool(label: Str, on.press, children: view()) {
  <button class="ghost" aria-label={label} on.click={on.press()}>
    children()
    <span class="wide-only">{label}</span>
  </button>
}
