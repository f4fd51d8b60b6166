import widgets/tooltips
import ./views/console { ConsolePanel }
import ./views/controls { Controls }
import ./views/floor_panel { FloorPanel }
import ./views/schedule { Schedule }
import ./views/stations { Stations }

view Page() {
  <main class="app dark">
    <Controls/>
    <Schedule/>
    <div class="desk">
      <FloorPanel/>
      <ConsolePanel/>
      <Stations/>
    </div>
    <tooltips.Tooltips/>
  </main>
}
