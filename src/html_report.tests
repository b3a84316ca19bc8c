import ./hunt { Hunt }
import ./plan_file
import ./samples { shed, usual_plan, yard, yard_with }

fn page(hunt: Hunt) -> Text { render(printout.for_plan(usual_plan(hunt))) }

test "the page has the warnings, the trails, the walk and the slips" {
  text = page(yard())
  expect text.contains("since the cake can be seen from it.</li>")
  expect text.contains(">3:50</td><td>Cake (the cake)</td>")
  expect text.contains("""
    Swing, under the seat (walk 0:10). Hide:</p>
    <ul><li>Red, clue 2 of 3 leads to Shed: <i>Tools live in me</i></li>
    """)
  expect text.contains("""
    <h3>Red, clue 1 of 3</h3>
    <div class="riddle"><div>Up I go,</div><div>down I go</div></div>
    <footer>hand out at the start</footer>
    """)
  expect text.count(`<div class="slip">`) == 6
}

// The lines from a heading to the next one, with each element that follows another on its own line.
fn section(heading: Str) -> Text {
  (_, some(rest)) = page(yard()).cut_text(">{heading}</h2>") else panic("the page has this heading")
  rest.cut_text("<h2").0
    .trim()
    .replace("</li><", "</li>\n<")
    .replace("</div><div ", "</div>\n<div ")
}

test "the trails have every stop, with its time" {
  expect section("Trails") == """
    <p>The times say when each team should arrive, in minutes and seconds.</p>
    <div class="trails"><div class="trail">
    <h3>Red: 3 clues, reading level 1</h3>
    <table><tr><td class='time'>1:10</td><td>Swing</td></tr>
    <tr><td class='time'>2:20</td><td>Shed</td></tr>
    <tr><td class='time'>3:50</td><td>Cake (the cake)</td></tr>
    </table>
    </div>
    <div class="trail">
    <h3>Blue: 3 clues, reading level 2</h3>
    <table><tr><td class='time'>1:10</td><td>Pond</td></tr>
    <tr><td class='time'>2:30</td><td>Swing</td></tr>
    <tr><td class='time'>3:50</td><td>Cake (the cake)</td></tr>
    </table>
    </div></div>
    """
}

test "a slow stop is marked in the trails, and the walk and the slips are as usual" {
  var hunt = yard()
  for place in [samples.door, shed, samples.cake] { hunt.places[place].extra_time = 45 }

  (trails, rest) = page(hunt).cut_text("Setup walk")
  expect trails.contains(">2:20</td><td>Shed (0:45 extra)</td>") and trails.count("extra") == 1
  expect trails.contains(">4:35</td><td>Cake (the cake)</td>")
  expect rest is not none and rest == page(yard()).cut_text("Setup walk").1
}

test "the setup walk has every envelope, and ends with the cake" {
  (instructions, steps) = section("Setup walk").cut('\n')
  expect instructions.starts_with("<p>You need 6 envelopes, and 0:50 for the walking.")
  expect steps == """
    <ol><li class='station'><p class='directions'>Door (the start). Keep these to hand out:</p>
    <ul><li>Red, clue 1 of 3 leads to Swing: <i>Up I go, / down I go</i></li>
    <li>Blue, clue 1 of 3 leads to Pond: <i>Frogs call me home</i></li>
    </ul></li>
    <li class='station'><p class='directions'>Swing, under the seat (walk 0:10). Hide:</p>
    <ul><li>Red, clue 2 of 3 leads to Shed: <i>Tools live in me</i></li>
    <li>Blue, clue 3 of 3 leads to Cake: <i>Blow and wish</i></li>
    </ul></li>
    <li class='station'><p class='directions'>Shed (walk 0:10). Hide:</p>
    <ul><li>Red, clue 3 of 3 leads to Cake: <i>Blow and wish</i></li>
    </ul></li>
    <li class='station'><p class='directions'>Pond (walk 0:10). Hide:</p>
    <ul><li>Blue, clue 2 of 3 leads to Swing: <i>I soar, but I&#39;m in chains</i></li>
    </ul></li>
    <li><p class="directions">Cake (walk 0:20). Put the cake here.</p></li>
    </ol>
    """
}

fn expected_slip(label: Str, lines: [Str], footer: Str) -> Text {
  """
    <div class="slip">
    <h3>{label}</h3>
    <div class="riddle"><div>{lines.join("</div><div>")}</div></div>
    <footer>{footer}</footer>
    </div>
    """
}

test "each slip has the riddle that was chosen for its team, in the order of the walk" {
  // Both teams are sent to the swing, and Blue's riddle isn't the first one there.
  expect section("Clue slips")
    == [
      expected_slip("Red, clue 1 of 3", ["Up I go,", "down I go"], "hand out at the start"),
      expected_slip("Blue, clue 1 of 3", ["Frogs call me home"], "hand out at the start"),
      expected_slip("Red, clue 2 of 3", ["Tools live in me"], "hidden at Swing"),
      expected_slip("Blue, clue 3 of 3", ["Blow and wish"], "hidden at Swing"),
      expected_slip("Red, clue 3 of 3", ["Blow and wish"], "hidden at Shed"),
      expected_slip("Blue, clue 2 of 3", ["I soar, but I&#39;m in chains"], "hidden at Pond"),
    ].join("\n")
}

test "what the parents write is shown as text, and never as markup" {
  text = page(
    yard_with(
      each("Yard", "Red", "Swing", "Window", "Cake", "Up I go", "under the seat"),
      "<b> & co",
    )
  )
  expect text.contains("&lt;b&gt; &amp; co") and not text.contains("<b>")
}

// The page for the yard's usual trails, when the saved plan had `saved_text` in place of `text`.
fn repair_page(text: Str, saved_text: Str) -> Text {
  made = usual_plan()
  saved = plan_file.read(plan_file.write(made).replace(text, saved_text), made.hunt)
  render(printout.for_repair(made, saved))
}

test "a repair's page has the repair walk, and only the new slips" {
  text = repair_page("Cake", "Attic")
  blue_slip = expected_slip("Blue, clue 3 of 3", ["Blow and wish"], "hidden at Swing")
  red_slip = expected_slip("Red, clue 3 of 3", ["Blow and wish"], "hidden at Shed")
  expect text.cut_text("Repair walk</h2>\n").1 == """
    <p>Envelopes to leave: 4. To take out: 2. To add: 2.</p>
    <p>Move the cake from Attic to Cake.</p>
    <ol><li class='station'><p class='directions'>Swing, under the seat (walk 0:10):</p>
    <ul><li>Take out Blue, clue 3 of 3</li>
    <li>Add Blue, clue 3 of 3, which leads to Cake: <i>Blow and wish</i></li>
    </ul></li><li class='station'><p class='directions'>Shed (walk 0:10):</p>
    <ul><li>Take out Red, clue 3 of 3</li>
    <li>Add Red, clue 3 of 3, which leads to Cake: <i>Blow and wish</i></li>
    </ul></li></ol>
    <h2 class="page">Clue slips</h2>
    {blue_slip}{red_slip}

    """
}

test "a repair's page with no new slips has no heading for them" {
  expect not repair_page("Red", "RED").contains("Clue slips")
}

test "the names in a saved plan are shown as text, and never as markup" {
  text = repair_page(each("Red", "Swing", "Cake"), "<b> & co")
  expect text.contains("&lt;b&gt; &amp; co") and not text.contains("<b>")
}
