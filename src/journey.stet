// Works out how knowledge has traveled, from the answers that were accepted on one subject.

// One accepted answer.
pub data Handover { helper_id: Text, learner_id: Text, written_at: Moment, accepted_at: Moment }

// `from` is the position of the helper's stop, and `handover` the position of the answer.
pub data Arrival { from: Size, handover: Size }

// A place that knowledge has reached. It has no arrival if the member brought the knowledge with
// them. A member who is helped twice has two stops, so a journey never runs in a circle.
pub data Stop { member_id: Text, arrival: Arrival? }

// The handovers have to be in the order that they were accepted.
pub fn follow(handovers: [Handover]) -> List<Stop> {
  // Every arrow leads from an answer's author to the member who accepted it.
  claim every i in 0..result.size { is_credited(result, i, handovers) }

  // Every answer has one arrow, in order.
  claim has_arrow_for_each(result, handovers.size)

  // An answer follows from the last help that its author had accepted when they wrote it.
  claim every i in 0..result.size { follows_last_help(result, i, handovers) }

  // A member is said to have known it already at most once, and only if they passed that on.
  claim every i in 0..result.size { is_needed(result, i) }

  var stops = List<Stop>()
  for position, handover in handovers {
    invariant every i in 0..stops.size { is_credited(stops, i, handovers) }
    invariant has_arrow_for_each(stops, position)
    invariant every i in 0..stops.size { follows_last_help(stops, i, handovers) }
    invariant every i in 0..stops.size { is_needed(stops, i) }

    from = source(stops, handovers, handover) else stops.size
    if from == stops.size {
      stops.push(Stop { member_id: handover.helper_id, arrival: none })
    }

    stops.push(Stop {
      member_id: handover.learner_id,
      arrival: Arrival { from, handover: position },
    })
  }

  stops
}

spec fn is_credited(stops: [Stop], i: Int, handovers: [Handover]) -> Bool {
  if stops.get(i) is some(stop) and stop.arrival is some(arrival) {
    arrival.from < i
      and handovers.get(arrival.handover) is some(handover)
      and stop.member_id == handover.learner_id
      and stops.get(arrival.from)?.member_id == handover.helper_id
  } else {
    true
  }
}

spec fn has_arrow_for_each(stops: [Stop], count: Int) -> Bool {
  (every n in 0..count {
    any i in 0..stops.size { stops[i].arrival is some(arrival) and arrival.handover == n }
  })
    and (every i in 0..stops.size {
      if stops[i].arrival is some(arrival) {
        arrival.handover < count
          and (every j in 0..i {
            if stops[j].arrival is some(earlier) { earlier.handover < arrival.handover }
          })
      }
    })
}

spec fn follows_last_help(stops: [Stop], i: Int, handovers: [Handover]) -> Bool {
  if stops.get(i) is some(stop) and stop.arrival is some(arrival) {
    stops.get(arrival.from) is some(helper) and match helper.arrival {
      none => every other in 0..arrival.handover {
        not could_lead_to(handovers, other, arrival.handover)
      }
      some(help) => could_lead_to(handovers, help.handover, arrival.handover)
        and (every other in help.handover + 1..arrival.handover {
          not could_lead_to(handovers, other, arrival.handover)
        })
    }
  } else {
    true
  }
}

spec fn could_lead_to(handovers: [Handover], earlier: Int, later: Int) -> Bool {
  handovers.get(earlier) is some(help)
    and handovers.get(later) is some(answer)
    and help.learner_id == answer.helper_id
    and help.accepted_at <= answer.written_at
}

spec fn is_needed(stops: [Stop], i: Int) -> Bool {
  if stops.get(i) is some(stop) and stop.arrival is none {
    stops.get(i + 1) is some(next)
      and next.arrival is some(arrival)
      and arrival.from == i
      and (every j in 0..i {
        stops[j].arrival is not none or stops[j].member_id != stop.member_id
      })
  } else {
    true
  }
}

// Finds the last time that the helper was helped before they wrote this answer, or else the stop
// for what they knew already.
fn source(stops: [Stop], handovers: [Handover], answer: Handover) -> Size? {
  learned = stops.find_last_where(stop => {
    stop.member_id == answer.helper_id
      and stop.arrival is some(arrival)
      and handovers[arrival.handover].accepted_at <= answer.written_at
  })

  if learned is not none { return learned }
  stops.find_where(stop => stop.member_id == answer.helper_id and stop.arrival is none)
}

// Returns the positions of the stops that lead to this one, from the first to this one itself.
pub fn path_to(stops: [Stop], last: Size) -> List<Size> {
  claim result.last() == last and stops[result[0]].arrival is none
  claim every i in 1..result.size { stops[result[i]].arrival?.from == result[i - 1] }

  var path: List<Size> = [last], at = last
  while stops[at].arrival is some(arrival) {
    invariant path.first() == last and path.last() == at
    invariant every i in 1..path.size { stops.get(path[i - 1])?.arrival?.from == path[i] }

    at = arrival.from
    path.push(at)
  }

  path.reversed()
}
