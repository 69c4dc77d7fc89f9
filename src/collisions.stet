// Finds the distinct identifiers that become equal.
import ./journey { Journey }
import ./rehearsal { Rehearsal }

// All the identifiers that a stage holds as one value, by their positions in the rehearsal.
pub data Collision { stage: Int, members: List<Int> }

pub spec fn collide_at(a: Journey, b: Journey, stage: Int) -> Bool {
  a.sample.original.text != b.sample.original.text
    and a.held[stage] == b.held[stage]
    and a.held[stage] != :rejected
}

pub spec fn are_together(collisions: [Collision], a: Int, b: Int) -> Bool {
  any collision in collisions { collision.members.has(a) and collision.members.has(b) }
}

// Whether the stage holds all of the members as one value, though two were different until then.
pub spec fn Collision.is_real(self, journeys: [Journey]) -> Bool {
  is_in_range = every at in @members {
    0 <= at < journeys.size and 0 <= @stage < journeys[at].held.size
  }

  if @members.is_empty() or not is_in_range { return false }
  first = journeys[@members[0]]
  first.held[@stage] != :rejected
    and @members.all(at => journeys[at].held[@stage] == first.held[@stage])
    and @members.any(at => journeys[at].received_by(@stage) != first.received_by(@stage))
}

// Lists a group at the stage where it forms, and again at each stage where it grows. Looking only
// at the end would miss identifiers that are merged by one stage and rejected by the next.
pub fn find(rehearsal: Rehearsal) -> List<Collision> {
  claim every stage in 0..rehearsal.chain.size {
    every a in 0..rehearsal.journeys.size {
      every b in 0..rehearsal.journeys.size {
        if collide_at(rehearsal.journeys[a], rehearsal.journeys[b], stage) {
          are_together(result, a, b)
        }
      }
    }
  }

  claim every collision in result { collision.is_real(rehearsal.journeys) }

  journeys = rehearsal.journeys
  var found = List<Collision>()
  for stage in 0..rehearsal.chain.size {
    merged = merged_at(journeys, stage)
    found.extend(merged)

    // A pair that's equal here either became so here, or was equal at the stage before.
    prove every a in 0..journeys.size {
      every b in 0..journeys.size {
        if collide_at(journeys[a], journeys[b], stage) {
          are_together(merged, a, b)
            or (stage > 0 and collide_at(journeys[a], journeys[b], stage - 1))
        }
      }
    }
  }

  found
}

fn differ_before(a: Journey, b: Journey, stage: Int) -> Bool {
  if stage == 0 {
    a.sample.original.text != b.sample.original.text
  } else {
    a.held[stage - 1] != b.held[stage - 1]
  }
}

fn merged_at(journeys: [Journey], stage: Int) -> List<Collision> {
  proved require every journey in journeys { 0 <= stage < journey.held.size }
  claim every a in 0..journeys.size {
    every b in 0..journeys.size {
      if collide_at(journeys[a], journeys[b], stage)
          and differ_before(journeys[a], journeys[b], stage) {
        are_together(result, a, b)
      }
    }
  }

  claim every collision in result { collision.is_real(journeys) }

  accepted =
    List.filled_by(journeys.size, at => at).filter(at => journeys[at].held[stage] != :rejected)
  groups = accepted.group_by(at => journeys[at].held[stage])

  // Each member of a group holds that group's key.
  prove every held, members in groups {
    every at in members {
      0 <= at < journeys.size and journeys[at].held[stage] == held and held != :rejected
    }
  }

  // And each accepted position is in the group for what it holds.
  prove every at, journey in journeys {
    if journey.held[stage] != :rejected {
      groups.get(journey.held[stage]) is some(members) and members.has(at)
    }
  }

  merged = groups.values()
    .filter(members => members.any(at => differ_before(journeys[members[0]], journeys[at], stage)))
  merged.map(members => Collision { stage, members })
}
