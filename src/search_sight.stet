// Keeps the teams out of each other's sight, as far as the length allows. Costs alone can't put the
// length first, since in open ground one stop has a sighting of every other team. So the trails are
// found with no thought of sight, and are then polished.
part of search

// A hot try that can find quite different trails, and then a cool, strict one for a tight garden.
const polishes = [(first_temperature, 1), (rehearsed_temperature, rehearsed_strictness)]

data Span { earliest: Int, latest: Int }

// The finishes that are as good as the draft's. They're within a tenth of the length, or on a side
// where the draft isn't, no more than a twentieth further out.
fn Span.new(hunt: Hunt, draft: Draft) -> Span {
  var span = Span {
    earliest: hunt.length - hunt.length / 10,
    latest: hunt.length + hunt.length / 10,
  }

  for finish in draft.finishes(hunt) {
    if hunt.is_about_the_length(finish) { continue }
    span.earliest = min(span.earliest, finish - finish / 20)
    span.latest = max(span.latest, finish + finish / 20)
  }

  span
}

fn Span.has(self, finish: Int) -> Bool { @earliest <= finish <= @latest }

fn Search.has_stops_in_sight(self) -> Bool {
  stops = Set.of(@moves.choices.flat_map(own => own))
  stops.any(stop => @hunt.grounds.seen_from(stop).any(other => stops.has(other)))
}

// Avoids what sightings it can without giving up a rule, an envelope or the length.
fn Search.polish(self, take draft: Draft, changes: Int, edit rng: Rng) -> Draft {
  if draft.score.broken_rules > 0 or not @has_stops_in_sight() { return draft }

  var search = Search { ..self, span: Span(@hunt, draft), min_kept: draft.score.kept }
  search.costs.sight = Sight.new(@hunt)

  for (hottest, strictness) in polishes {
    search.costs.strictness = strictness
    draft = search.anneal_from(routes_for(@hunt, draft.stops), hottest, changes / 2, edit rng)
  }

  draft
}
