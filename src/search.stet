// Looks for good trails. The modules in search/ have the costs, the moves and the annealing that
// make up one try, and then the tries for a plan, for sight and for a repair.
import random
import ./grounds { PlaceId }
import ./hunt { Hunt }
import ./search/annealing { Search }
import ./search/sight
import ./search/tries { find_ignoring_sight }

pub const usual_changes_per_team = 50_000

// Returns a list of stops for each team. If it finds none that keep the rules, it returns some that
// it tried, whose flaws show the parents what's in the way. The same seed gives the same answer.
pub fn find_stops(
  hunt: Hunt,
  seed: Int,
  changes_per_team: Size = usual_changes_per_team,
) -> List<List<PlaceId>> {
  require hunt.teams.size > 0

  var rng = random.new(seed)
  changes = changes_per_team * hunt.teams.size
  search = Search(hunt)
  if sight.avoid_from_the_outset(search, changes, edit rng) is some(draft) { return draft.stops }

  sight.polish(search, find_ignoring_sight(search, seed, changes), changes, edit rng).stops
}
