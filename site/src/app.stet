import widgets/tooltips
import ./session
import ./views/stations { Stations }
import ./views/controls { Controls }
import ./views/picture { Picture }

view Page() {
  <main class="app dark">
    <Controls/>
    <div class="panel floor">
      <Picture floor={session.shift.floor} lag={session.lag} shows_lost={false}/>
    </div>
    <Stations/>
    <tooltips.Tooltips/>
  </main>
}
