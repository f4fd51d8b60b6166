// How the shift went, once it's over.
import widgets/dialog
import ../rivals { Outcome, judge, outcome_of }
import ../runner { Runner, runs_per_shift }
import ../session
import ./charts { Tradeoff }

pub view Report(on.close) {
  yours = outcome_of(session.shift.tally)
  console = outcome_of(session.rivals.console.tally)
  verdict = judge(yours, console)

  <dialog.Dialog class="report" aria-label="Shift report" on.close={on.close()}>
    <hgroup tabindex="-1" autofocus><h2>{verdict.title}</h2><p>{verdict.detail}</p></hgroup>
    <dl class="results">
      <Result name="You" outcome={yours} runner={session.shift.runner()}/>
      <Result
        name="Following the console"
        outcome={console}
        runner={session.rivals.console.runner()}
      />
      <Result name="Doing nothing" outcome={session.rivals.untouched()}/>
    </dl>
    <div><Tradeoff/></div>
    <footer>
      <button class="ghost" on.click={on.close()}>"Look around"</button>
      <button on.click={session.ask_to_begin(session.scenario)}>"Try again"</button>
      <button class="primary" on.click={session.ask_to_begin(session.scenario.next())}>
        "Next shift"
      </button>
    </footer>
  </dialog.Dialog>
}

view Result(name: Str, outcome: Outcome, runner: Runner? = none) {
  <div>
    <dt>{name}</dt>
    <dd><b>{outcome.stopped_minutes}</b>" min stopped"</dd>
    <dd><b>{outcome.average_bins.to_fixed(1)}</b>" bins"</dd>
    if runner?.runs_used is some(runs) {
      <dd class="muted">"{runs} of {runs_per_shift} runs used"</dd>
    }
  </div>
}
