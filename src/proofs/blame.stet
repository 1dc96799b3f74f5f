// What holds between the steps of a Handover, from which the claims of `Blame.follow` are proved.
part of blame

// Each car has an entry, no cause is made up, and no place has moved more than this many laps in
// the turn.
spec fn Handover.are_sound(self, links: [Link?], laps: Int) -> Bool {
  links.size == @now().size
    and are_within(links, @earlier.turn * max_drift + laps * ring_size)
    and are_known(links, @earlier.links, @turn.moves, @number())
}

// Before anybody drives, each car that could be in the way has a cause, and none is a new brake or
// dawdle. The commuters still have the causes that they had.
spec fn Handover.are_ready_to_drive(self, links: [Link?]) -> Bool {
  links.size == @now().size and every i, link in links {
    (if @is_in_the_way(i) { link is not none })
      and not is_new_slowing(link?.cause, @number())
      and if i >= racer_count { link?.cause == @earlier.links[i]?.cause }
  }
}

// Once the commuters have driven, the slow ones have causes too. Only one that was stopped short
// has a new brake, and one that had stopped still has the cause that it had.
spec fn Handover.are_ready_for_racers(self, links: [Link?]) -> Bool {
  links.size == @now().size and every i, link in links {
    (if @is_in_the_way(i) or (i >= racer_count and @now()[i].speed < cruising_speed) {
      link is not none
    })
      and (if is_new_slowing(link?.cause, @number()) {
        is_stopped_by(link?.cause.author, i, @before(), @now())
      })
      and if i >= racer_count and @before()[i].speed == 0 {
        link?.cause == @earlier.links[i]?.cause
      }
  }
}

// After the racers have driven, just the slow cars have causes. A commuter's is the one that it had
// before they drove, and a racer has another's new brake only from the car that held it up.
spec fn Handover.are_settled(self, links: [Link?], given: [Link?]) -> Bool {
  links.size == given.size == @now().size
    and are_within(given, max_turns * max_drift)
    and (every i, each in @now() { (each.speed < cruising_speed) == (links[i] is not none) })
    and (every i in racer_count..links.size { links[i] is none or links[i] == given[i] })
    and every racer in 0..racer_count {
      cause = links[racer]?.cause
      if is_new_slowing(cause, @number()) {
        cause?.author == racer or cause == @from_car_ahead(racer, given)?.cause
      }
    }
}

// The car was slow already, or has cut in.
spec fn Handover.is_in_the_way(self, position: Size) -> Bool {
  position < @now().size and (@before()[position].speed < cruising_speed or @has_cut_in(position))
}

// A commuter that has just slowed was held up by a car that was in the way, or by brake lights.
proof fn Handover.commuters_slow_for_a_reason(self) {
  claim every i in racer_count..@now().size {
    if @now()[i].speed < cruising_speed <= @before()[i].speed {
      @now()[i].is_held
        and (@is_in_the_way(next_in_lane(i, @now())) or @stopped_short_by(i) is not none)
    }
  } by {
    slowing_has_a_reason(@earlier.road, @turn.moves, @now(), i, next_in_lane(i, @now()))
  }
}

// A racer who has just slowed, by no act of its own, was held up by a car that was in the way, or
// by a slow commuter.
proof fn Handover.racers_slow_for_a_reason(self) {
  claim every i in 0..racer_count {
    ahead = next_in_lane(i, @now())
    if @now()[i].speed < cruising_speed <= @before()[i].speed and @act_of(i) is none {
      @now()[i].is_held
        and (@is_in_the_way(ahead)
          or (ahead >= racer_count and @now()[ahead].speed < cruising_speed))
    }
  } by {
    slowing_has_a_reason(@earlier.road, @turn.moves, @now(), i, next_in_lane(i, @now()))
  }
}
