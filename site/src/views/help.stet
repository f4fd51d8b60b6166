import widgets/dialog
import widgets/shortcuts
import ../clock { minutes_text }
import ../need { longest_planned_trip, timetabled_trip }
import ../runner { runs_per_shift, walking_time }
import ../runner_advice { urgent_within }
import ../tugger { round }
import ../trip { allowance }

pub view Help<T: Copy + Equal + Owned>(commands: [shortcuts.Command<T>], on.close) {
  <dialog.Dialog class="help" aria-label="How it works" on.close={on.close()}>
    <h2 tabindex="-1" autofocus>"How it works"</h2>
    <ol>
      <li><b>"A bin runs empty."</b>" Its card goes in the station's post."</li>
      <li><b>"The tugger collects it,"</b>" on a round that takes {minutes_text(round)}."</li>
      <li><b>"The supermarket fills one bin"</b>" for each card, and never without one."</li>
      <li><b>"The train brings it back,"</b>" if there's room. Otherwise it waits a round."</li>
    </ol>
    <h3>"What the console knows"</h3>
    <p>
      "A card is scanned at each step, and those scans are all that the console knows of it. A card "
      "with no bin that goes unseen for over {minutes_text(allowance)} may be lost, or may only be late."
    </p>
    <p>
      "A part needs enough cards to cover what's used during a round trip, and one for the open bin. "
      "The console takes the busiest mix of the next hour, and the slowest of the last four ordinary "
      "trips, kept between {minutes_text(timetabled_trip)} and {minutes_text(longest_planned_trip)}."
    </p>
    <p>
      "Each tile's graph is the stock expected at that station, if you do nothing and nothing more "
      "goes wrong. It takes every overdue card to be lost, and a blocked aisle to clear at once. The "
      "whole line stops when any station starves."
    </p>
    <p>
      "Before it advises retiring spare cards, the console tries that in its forecast, and keeps back "
      "any whose going would add stopped time. A tile's − is your own call."
    </p>
    <h3>"The runner"</h3>
    <p>
      "A tile's button sends him with that part's bin that has been on the dock longest. It's on the "
      "rack in {minutes_text(walking_time)}, even if the aisle is blocked, and he can go again "
      "{minutes_text(2 * walking_time)} after he set off. He has {runs_per_shift} runs a shift. He "
      "collects no cards, and a trip that he finishes isn't an ordinary one."
    </p>
    <p>
      "If the part has no bin on the dock, he picks one from the shelves, ahead of the picker's queue. "
      "That still takes a card: the one that has waited longest at the supermarket, and isn't "
      "retiring. If none is there, you can add one. The button goes by the scans, so it may name a "
      "card that has been lost. Then he takes the next one, or stays where he is."
    </p>
    <p>
      "When the line is stopped, or will stop within {minutes_text(urgent_within)}, the console tries "
      "a run in its forecast for each part that the stop is for. It advises the one that saves the "
      "most time, and none if a run would only put the stop off. It advises only a bin on the dock, so "
      "picking from the shelves is your call alone, even when the advice is followed for you."
    </p>
    <h3>"What you can do"</h3>
    <p>
      "Add, retire or replace cards, lengthen the train, send the runner, and change the mix. A "
      "retired card is struck through, and leaves once its bin is empty."
    </p>
    <shortcuts.Sheet commands={commands}/>
    <footer><button class="primary" on.click={on.close()}>"Close"</button></footer>
  </dialog.Dialog>
}
