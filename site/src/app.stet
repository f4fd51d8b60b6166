import widgets/tooltips
import ./session
import ./views/console { ConsolePanel }
import ./views/controls { Controls }
import ./views/picture { Picture }
import ./views/stations { Stations }

view Page() {
  <main class="app dark">
    <Controls/>
    <div class="desk">
      <div class="panel floor">
        <Picture floor={session.shift.floor} lag={session.lag} shows_lost={false}/>
      </div>
      <ConsolePanel/>
      <Stations/>
    </div>
    <tooltips.Tooltips/>
  </main>
}
