import ./plan
import ./samples { pond, shed, swing, yard, yard_with }

fn page(hunt: Hunt) -> Text { render(plan.make(hunt, [[swing, shed], [pond, swing]])) }

test "the page has the warnings, the trails, the walk and the slips" {
  text = page(yard())
  expect text.contains("since the cake can be seen from it.</li>")
  expect text.contains(">3:50</td><td>Cake (the cake)</td>")
  expect text.contains("""
    Swing, under the seat (walk 0:10). Hide:</p>
    <ul><li>Red, clue 2 of 3 leads to Shed: <i>Tools live in me</i></li>
    """)
  expect text.contains("""
    <h3>Red, clue 1 of 3</h3>
    <div class="riddle"><div>Up I go,</div><div>down I go</div></div>
    <footer>hand out at the start</footer>
    """)
  expect text.count(`<div class="slip">`) == 6
}

test "what the parents write is shown as text, and never as markup" {
  text = page(yard_with(each("Yard", "Red", "Swing", "Up I go", "under the seat"), "<b> & co"))
  expect text.contains("&lt;b&gt; &amp; co") and not text.contains("<b>")
}
