// The whole web page, for a plan and for a repair.
import server/scenarios { CommandResult }
import ../main { with_tool }
import ./helpers { run_plan, run_repair }

const party = """
  title: Sam & Jo
  start: Door
  cake: Kitchen
  length: 5m

  team: Foxes
    reading level: 1

  place: Door
    walk to Swing: 20s
    walk to Kitchen: 10s
  place: Swing
    hide: under the seat
    riddle 1: Is 6 / 2 < 4? / Then sit on me.
  place: Kitchen
    riddle 1: We cook in here.

  """

const style = """
  <style>
    @page \{ margin: 15mm; }
    body \{ font: 11pt/1.35 sans-serif; max-width: 180mm; margin: auto; }
    h2 \{ border-bottom: 1px solid; }
    h2, h3, .directions \{ break-after: avoid; }
    .page \{ break-before: page; }
    .trails \{ display: grid; grid-template-columns: 1fr 1fr; gap: 0 10mm; }
    .trail, .station, .slip \{ break-inside: avoid; }
    .time \{ text-align: right; padding-right: 1em; }
    .directions \{ font-weight: bold; margin-bottom: 0.2em; }
    .station ul \{ list-style: "\\2610\\a0"; margin-top: 0; }
    .slip \{ border: 1px dashed; margin-top: -1px; padding: 3mm 6mm; overflow-wrap: anywhere; }
    .slip h3 \{ margin: 0; font-size: 12pt; }
    .riddle \{ font-size: 18pt; text-align: center; margin: 4mm 0; }
    .slip footer \{ font-size: 8pt; text-align: right; }
  </style>

  """

fn page_with(walk_and_slips: Str) -> CommandResult {
  stdout = """
    <!doctype html>
    <meta charset="utf-8">
    <title>Sam &amp; Jo</title>
    {style}
    <h1>Sam &amp; Jo</h1>

    <h2>Trails</h2>
    <p>The times say when each team should arrive, in minutes and seconds.</p>
    <div class="trails"><div class="trail">
    <h3>Foxes: 2 clues, reading level 1</h3>
    <table><tr><td class='time'>2:20</td><td>Swing</td></tr>
    <tr><td class='time'>4:50</td><td>Kitchen (the cake)</td></tr>
    </table>
    </div></div>
    {walk_and_slips}
    """
  CommandResult { stdout }
}

test "a plan's page has its riddles as they were typed in the walk, and by lines on the slips"
    with scenarios {
  with_tool(() => {
    expect run_plan(party, "--html") == page_with("""
      <h2 class="page">Setup walk</h2>
      <p>You need 2 envelopes, and 0:50 for the walking. Put each slip in its own envelope, with the team&#39;s name on the outside. Tell the teams to open only their own.</p>
      <ol><li class='station'><p class='directions'>Door (the start). Keep these to hand out:</p>
      <ul><li>Foxes, clue 1 of 2 leads to Swing: <i>Is 6 / 2 &lt; 4? / Then sit on me.</i></li>
      </ul></li><li class='station'><p class='directions'>Swing, under the seat (walk 0:20). Hide:</p>
      <ul><li>Foxes, clue 2 of 2 leads to Kitchen: <i>We cook in here.</i></li>
      </ul></li>
      <li><p class="directions">Kitchen (walk 0:30). Put the cake here.</p></li>
      </ol>
      <h2 class="page">Clue slips</h2>
      <div class="slip">
      <h3>Foxes, clue 1 of 2</h3>
      <div class="riddle"><div>Is 6 / 2 &lt; 4?</div><div>Then sit on me.</div></div>
      <footer>hand out at the start</footer>
      </div><div class="slip">
      <h3>Foxes, clue 2 of 2</h3>
      <div class="riddle"><div>We cook in here.</div></div>
      <footer>hidden at Swing</footer>
      </div>

      """)
  })
}

test "a repair's page says to move the cake, and has only the new slip" with scenarios {
  with_tool(() => {
    hidden = """
      cake: Attic
      team: Foxes
        to Swing: Is 6 / 2 < 4? / Then sit on me.
        to Attic: Climb to the top.

      """
    expect run_repair(party, hidden, "--html") == page_with("""
      <h2 class="page">Repair walk</h2>
      <p>Envelopes to leave: 1. To take out: 1. To add: 1.</p>
      <p>Move the cake from Attic to Kitchen.</p>
      <ol><li class='station'><p class='directions'>Swing, under the seat (walk 0:20):</p>
      <ul><li>Take out Foxes, clue 2 of 2</li>
      <li>Add Foxes, clue 2 of 2, which leads to Kitchen: <i>We cook in here.</i></li>
      </ul></li></ol>
      <h2 class="page">Clue slips</h2>
      <div class="slip">
      <h3>Foxes, clue 2 of 2</h3>
      <div class="riddle"><div>We cook in here.</div></div>
      <footer>hidden at Swing</footer>
      </div>

      """)
  })
}
