// Works out how knowledge has traveled, from the answers that were accepted on one subject.

// One accepted answer.
pub data Handover { helper_id: Text, learner_id: Text, written_at: Moment, accepted_at: Moment }

// `from` is the position of the helper's stop, and `handover` the position of the answer.
pub data Arrival { from: Size, handover: Size }

// A place that knowledge has reached. It has no arrival if the member brought the knowledge with
// them. A member who is helped twice has two stops, so a journey never runs in a circle.
pub data Stop { member_id: Text, arrival: Arrival? }

// The handovers have to be in the order that they were accepted.
pub fn follow(handovers: [Handover]) -> List<Stop> {
  // Every arrow leads from an answer's author to the member who accepted it.
  claim every i in 0..result.size { is_credited(result, i, handovers) }

  var stops = List<Stop>()
  for position, handover in handovers {
    invariant every i in 0..stops.size { is_credited(stops, i, handovers) }

    from = source(stops, handovers, handover) else stops.size
    if from == stops.size {
      stops.push(Stop { member_id: handover.helper_id, arrival: none })
    }

    stops.push(Stop {
      member_id: handover.learner_id,
      arrival: Arrival { from, handover: position },
    })
  }

  stops
}

spec fn is_credited(stops: [Stop], i: Int, handovers: [Handover]) -> Bool {
  if stops.get(i) is some(stop) and stop.arrival is some(arrival) {
    arrival.from < i
      and handovers.get(arrival.handover) is some(handover)
      and stop.member_id == handover.learner_id
      and stops.get(arrival.from)?.member_id == handover.helper_id
  } else {
    true
  }
}

// Finds the last time that the helper was helped before they wrote this answer, or else the stop
// for what they knew already.
fn source(stops: [Stop], handovers: [Handover], answer: Handover) -> Size? {
  learned = stops.find_last_where(stop => {
    stop.member_id == answer.helper_id
      and stop.arrival is some(arrival)
      and handovers[arrival.handover].accepted_at <= answer.written_at
  })

  if learned is not none { return learned }
  stops.find_where(stop => stop.member_id == answer.helper_id and stop.arrival is none)
}

// Returns the positions of the stops that lead to this one, from the first to this one itself.
pub fn path_to(stops: [Stop], last: Size) -> List<Size> {
  var path: List<Size> = [last], at = last
  while stops[at].arrival is some(arrival) {
    at = arrival.from
    path.push(at)
  }

  path.reversed()
}
