// A set of trails that keeps every rule. Only a Plan is ever printed, and only `make` builds one,
// so a slip in the search can't reach the party.
import ./grounds { PlaceId, are_in_sight, may_pass }
import ./hunt { Hunt, Riddle, listed_extra }
import ./riddle { wording }
import ./trail {
  Leg, Trail, has_right_riddle, has_stops, have_one_timetable, is_timed, is_unbroken,
  stops_fix_the_timetable, uses_kept,
}

pub type BrokenRule = no_riddle | repeats_place | spoils_cake | shares_stop | uneven

pub type Plan { pub readonly hunt: Hunt, pub readonly trails: List<Trail> }
  // Every team has one trail.
  claim @trails.size == @hunt.teams.size
    and every i, each in @trails { each.team == @hunt.teams[i] }

  // An envelope is known by its team's name and its place's, so no two of either are the same.
  claim @trails.all_distinct(each => each.team.name)
  claim @hunt.places.all_distinct(place => place.name)

  // Each clue leads to the team's next stop, and the team can read it.
  claim every each in @trails { is_unbroken(@hunt, each.legs) }
  claim every each in @trails {
    every leg in each.legs { has_right_riddle(@hunt, each.team, leg) }
  }

  // No clue could send a team anywhere else.
  claim every each in @trails {
    every leg in each.legs { leads_one_way(@hunt, leg) }
  }

  // No trail visits a place twice, or gives the cake away early.
  claim every each in @trails { never_returns(@hunt, each.legs) }
  claim every each in @trails { keeps_cake_secret(@hunt, each) }

  // So a team finds each of its clues at a different place, and none at the cake.
  claim every each in @trails { each.legs.all_distinct(leg => leg.from) }
  claim every each in @trails {
    every leg in each.legs { leg.from != @hunt.cake }
  }

  // At the expected pace, no two teams share a stop, and all finish at about the same time.
  claim every each in @trails { is_timed(@hunt, each.team, each.legs) }
  claim every j, other in @trails {
    every i in 0..j { stay_apart(@hunt, @trails[i], other) }
  }
  claim every one in @trails {
    every other in @trails { one.finish() - other.finish() <= @hunt.finish_within }
  }

// A team is at a stop from the second that it arrives to the second that it has solved its clue,
// which takes any extra time too.
spec fn is_at(hunt: Hunt, trail: Trail, place: PlaceId, second: Int) -> Bool {
  any leg in trail.legs {
    leg.to == place
      and leg.arrives <= second <= leg.arrives + trail.team.clue_time + listed_extra(hunt, place)
  }
}

// Whatever the gap, there's no second at which two teams are at one stop.
pub proof fn teams_never_meet(plan: Plan, one: Size, other: Size, place: PlaceId, second: Int) {
  require one < plan.trails.size, other < plan.trails.size, one != other, place != plan.hunt.cake
  claim not (is_at(plan.hunt, plan.trails[one], place, second)
    and is_at(plan.hunt, plan.trails[other], place, second))
}

// A team doesn't come to a stop while another has yet to set out from it. This goes by the printed
// arrivals and the walks, and not by how long a stop is meant to take.
pub proof fn stop_is_free_on_arrival(plan: Plan, one: Size, other: Size, at: Size, visit: Leg) {
  require one < plan.trails.size, other < plan.trails.size, one != other
  require at + 1 < plan.trails[one].legs.size, plan.trails[other].legs.has(visit)

  spec holder = plan.trails[one]
  spec next = holder.legs[at + 1]
  claim if visit.to == next.from and visit.arrives >= holder.legs[at].arrives {
    visit.arrives > next.arrives - plan.hunt.walking_time(holder.team, next.from, next.to)
  }
}

// An arrival is the time for the clues and walks so far, and the extra time of each earlier stop,
// once. Its own stop adds nothing, and nor does any other place.
pub proof fn extra_times_count_once(plan: Plan, trail: Trail, at: Size) {
  require plan.trails.has(trail), at < trail.legs.size
  claim trail.legs[at].arrives
    == (at + 1) * trail.team.clue_time
      + trail.legs[..=at].sum(leg => plan.hunt.walking_time(trail.team, leg.from, leg.to))
      + trail.legs[..at].sum(leg => listed_extra(plan.hunt, leg.to))

  if at > 0 { extra_times_count_once(plan, trail, at - 1) }
}

// No team gets to the cake more than `finish_within` after another. This doesn't
// use `Trail.finish`, as the check and the claim above both do.
pub proof fn no_team_is_left_behind(plan: Plan, one: Trail, other: Trail) {
  require plan.trails.has(one), plan.trails.has(other)
  claim every a in one.legs {
    every b in other.legs {
      if a.to == plan.hunt.cake and b.to == plan.hunt.cake {
        b.arrives <= a.arrives + plan.hunt.finish_within
      }
    }
  }
}

// No other place has a riddle with the clue's lines, or one that sounds the same.
spec fn leads_one_way(hunt: Hunt, leg: Leg) -> Bool {
  every id, place in hunt.places {
    every riddle in place.riddles {
      id == leg.to
        or (riddle.lines != leg.riddle.lines and wording(riddle.lines) != wording(leg.riddle.lines))
    }
  }
}

spec fn never_returns(hunt: Hunt, legs: [Leg]) -> Bool {
  every i, leg in legs {
    leg.to != hunt.start and every j in 0..i { legs[j].to != leg.to }
  }
}

// No quickest way to a stop goes by the cake, and the cake can't be seen from the stop. This goes
// by the walks and sight lines as they were listed, and not by the tables that the code uses.
spec fn keeps_cake_secret(hunt: Hunt, trail: Trail) -> Bool {
  every leg in trail.legs[..trail.legs.size - 1] {
    leg.to != hunt.cake
      and not are_in_sight(hunt.grounds.sight_lines, leg.to, hunt.cake)
      and not may_pass(hunt.grounds.walks, leg.from, leg.to, hunt.cake)
  }
}

// Wherever both teams stop, one has been gone for the whole gap when the other arrives.
spec fn stay_apart(hunt: Hunt, one: Trail, other: Trail) -> Bool {
  every a in one.legs {
    every b in other.legs {
      if a.to == b.to and a.to != hunt.cake {
        a.arrives + one.team.clue_time + listed_extra(hunt, a.to) + hunt.gap <= b.arrives
          or b.arrives + other.team.clue_time + listed_extra(hunt, b.to) + hunt.gap <= a.arrives
      }
    }
  }
}

fn has_repeat(hunt: Hunt, legs: [Leg]) -> Bool {
  claim result == not never_returns(hunt, legs)

  for i, leg in legs {
    if leg.to == hunt.start or legs[..i].any(earlier => earlier.to == leg.to) { return true }
  }

  false
}

fn spoils_cake(hunt: Hunt, trail: Trail) -> Bool {
  claim result == not keeps_cake_secret(hunt, trail)

  trail.legs_to_stops().any(leg => {
    leg.to == hunt.cake
      or hunt.grounds.seen_from(hunt.cake).has(leg.to)
      or hunt.grounds.passes(leg.from, leg.to, via: hunt.cake)
  })
}

fn share_a_stop(hunt: Hunt, one: Trail, other: Trail) -> Bool {
  claim result == not stay_apart(hunt, one, other)

  one.legs.any(a => other.legs.any(b => {
    later_arrival = max(a.arrives, b.arrives)
    first_departure = min(
      a.arrives + hunt.time_at_stop(one.team, a.to),
      b.arrives + hunt.time_at_stop(other.team, b.to),
    )
    a.to == b.to and a.to != hunt.cake and later_arrival < first_departure + hunt.gap
  }))
}

fn new_riddles(legs: [Leg], kept: [Riddle?]) -> List<Riddle> {
  legs.map(leg => leg.riddle).filter(riddle => not kept.has(riddle))
}

pub spec fn is_plan_for(plan: Plan, hunt: Hunt, stops: [List<PlaceId>]) -> Bool {
  identical(plan.hunt, hunt)
    and plan.trails.size == stops.size
    and every i, each in plan.trails { has_stops(each, stops[i]) }
}

// `stops` has a list of stops for each team. In a repair, `kept` has a list for each team too, with
// the riddle of each clue whose envelope stays.
pub fn make(hunt: Hunt, stops: [List<PlaceId>], kept: [List<Riddle?>] = []) -> Plan {
  require stops.size == hunt.teams.size
  proved require hunt.is_unambiguous()

  // The rules are kept for the hunt that was given, and for the stops that were asked for.
  claim if succeeds { is_plan_for(result, hunt, stops) }

  claim if succeeds {
    every i, each in result.trails { i >= kept.size or uses_kept(hunt, each, kept[i]) }
  }

  // The stops are only refused if no choice of riddles could make them keep the rules.
  claim if fails {
    every plan: Plan { not is_plan_for(plan, hunt, stops) }
  }

  var trails = List<Trail>(), given = kept.flat_map(own => own.filter_map(riddle => riddle))
  for index, team in hunt.teams {
    // Any plan for these stops has the timetables so far, so it would break the same rule.
    invariant trails.size == index
    invariant every plan: Plan {
      if is_plan_for(plan, hunt, stops) {
        every i in 0..index { have_one_timetable(plan.trails[i], trails[i]) }
      }
    }

    own: [Riddle?] = if index < kept.size { kept[index] } else { [] }
    laid = trail.lay(hunt, team, stops[index], given, own) else fail BrokenRule.no_riddle
    prove every plan: Plan {
      if is_plan_for(plan, hunt, stops) { have_one_timetable(plan.trails[index], laid) }
    } by {
      if is_plan_for(plan, hunt, stops) {
        stops_fix_the_timetable(hunt, plan.trails[index], laid, stops[index])
      }
    }

    if has_repeat(hunt, laid.legs) { fail BrokenRule.repeats_place }
    if spoils_cake(hunt, laid) { fail BrokenRule.spoils_cake }
    if trails.any(other => share_a_stop(hunt, other, laid)) { fail BrokenRule.shares_stop }
    if trails.any(other => (other.finish() - laid.finish()).abs() > hunt.finish_within) {
      fail BrokenRule.uneven
    }

    given += new_riddles(laid.legs, own)
    trails.push(laid)
  }

  Plan { hunt, trails }
}
