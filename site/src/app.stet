import widgets/dialog
import widgets/shortcuts { Command }
import widgets/tooltips
import ./card { Card }
import ./deck { Deck }
import ./forecast { predict }
import ./rivals { Rivals }
import ./session { Speed }
import ./shift { Shift }
import ./views/card_table { CardTable }
import ./views/charts { History, Tradeoff }
import ./views/console { ConsolePanel }
import ./views/controls { Controls }
import ./views/floor_panel { FloorPanel }
import ./views/help { Help }
import ./views/schedule { Schedule }
import ./views/stations { Stations }

// A card is issued or marked only as a shift begins, by a step of one, or by the buttons on a
// part's tile and beside the advice.
claim never uses Deck.issue except [Shift.new, Shift.step, stations.Stepper, console.AdviceRow]
claim never uses Deck.retire except [Shift.step, stations.Stepper, console.AdviceRow]

// The runner is sent only by a step, or by the button on a tile or beside the advice. The forecast
// sends one of its own.
claim never uses Deck.give_to_runner except [
  Shift.step,
  stations.RunnerButton,
  console.AdviceRow,
  predict,
]

// Only her button on a tile has him pick from the shelves, so no advice or rival ever does.
claim never uses Card.pick_for_runner except [stations.RunnerButton]

// Only her switch has the advice followed for her, and only her menu makes trouble of its own.
claim never uses Shift.set_automatic except [Rivals.new, ConsolePanel]
claim never uses Shift.suffer except [Shift.step, floor_panel.TroubleMenu]

// Only the picture of the floor can see where the cards really are. The rest goes by their scans.
claim never uses Shift.true_floor except [floor_panel.TrueFloor]

// A shift that's under way is never thrown away unless she agrees.
claim before session.begin(_) {
  session.is_under_way() returned false or dialog.confirm returned true
}

type Shortcut = play_or_pause | skip | speed(Speed) | help

const commands: List<Command<Shortcut>> = [
  Command { id: :play_or_pause, label: "Start or pause", keys: "p" },
  Command { id: :skip, label: "Skip 20 min", keys: "s" },
  Command { id: :speed(:slow), label: "Slow", keys: "1" },
  Command { id: :speed(:normal), label: "Normal speed", keys: "2" },
  Command { id: :speed(:fast), label: "Fast", keys: "3" },
  Command { id: :help, label: "How it works", keys: "?" },
]

var listener = shortcuts.Listener()
var shows_help = false

fn press(event: KeyEvent) {
  // A select counts as a text field, where S would pick an option. Only real ones have a selection.
  key = KeyEvent { ..event, in_text_field: event.selection is not none }
  if @listener.press(key, commands) is some(shortcut) { run(shortcut) }
}

fn run(shortcut: Shortcut) {
  match shortcut {
    :play_or_pause => session.play_or_pause()
    :skip => session.skip_round()
    :speed(speed) => session.set_speed(speed)
    :help => open_help()
  }
}

// The shift waits while she reads.
fn open_help() {
  session.pause()
  @shows_help = true
}

view Page() {
  <main class="app dark" on.keydown={press(event)}>
    <Controls on.help={open_help()}/>
    <Schedule/>
    <div class="desk">
      <FloorPanel/>
      <ConsolePanel/>
      <Stations/>
    </div>
    <div class="charts">
      <section class="panel"><h2>"Stopped minutes against stock"</h2><Tradeoff/></section>
      <section class="panel"><h2>"Stock and stops through the shift"</h2><History/></section>
    </div>
    <section class="panel ledger"><h2>"Every card, by its scans"</h2><CardTable/></section>
    if @shows_help {
      <Help commands={commands} on.close={@shows_help = false}/>
    }
    <dialog.ConfirmDialog/>
    <tooltips.Tooltips/>
  </main>
}
