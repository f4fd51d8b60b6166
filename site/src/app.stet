import widgets/tooltips
import ./views/card_table { CardTable }
import ./views/charts { History, Tradeoff }
import ./views/console { ConsolePanel }
import ./views/controls { Controls }
import ./views/floor_panel { FloorPanel }
import ./views/schedule { Schedule }
import ./views/stations { Stations }

view Page() {
  <main class="app dark">
    <Controls/>
    <Schedule/>
    <div class="desk">
      <FloorPanel/>
      <ConsolePanel/>
      <Stations/>
    </div>
    <div class="charts">
      <section class="panel"><h2>"Stopped minutes against stock"</h2><Tradeoff/></section>
      <section class="panel"><h2>"Stock and stops through the shift"</h2><History/></section>
    </div>
    <section class="panel ledger"><h2>"Every card, by its scans"</h2><CardTable/></section>
    <tooltips.Tooltips/>
  </main>
}
