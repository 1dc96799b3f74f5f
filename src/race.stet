// The race so far, and who has won it.
import ./car { ring_size, top_speed }
import ./road { Moves, Racer, Road, racer_count }
import ./timeline { Timeline, Turn }

pub type Laps = Int where it >= 1
pub type Distances = [Size; racer_count]

pub type Race {
  pub readonly laps: Laps,
  pub readonly history: Timeline,
  pub readonly distances: Distances,
}
  claim every racer in 0..racer_count { @distances[racer] == @history.distance(racer) }
  claim every distance in @distances { distance <= top_speed * @history.turns.size }

  // Nobody had finished before the latest turn.
  claim if @history.turns.size > 0 {
    every racer in 0..racer_count {
      @distances[racer] - @history.now().cars[racer].speed < @laps * ring_size
    }
  }

pub fn Race.new(take start: Road, laps: Laps) -> Race {
  Race { laps, history: Timeline(start), distances: [0; racer_count] }
}

pub fn Race.road(self) -> read Road { @history.now() }
pub fn Race.turn(self) -> Size { @history.turns.size }

// Says whether a racer who has driven this far has done all the laps.
pub fn Race.is_finish(self, distance: Size) -> Bool {
  claim result == (distance >= @laps * ring_size)

  distance / ring_size >= @laps
}

pub fn Race.has_finished(self) -> Bool { @distances.any(distance => @is_finish(distance)) }

pub fn Race.play(edit self, moves: Moves) {
  proved require not @has_finished()
  claim @laps == old @laps and @turn() == (old self).turn() + 1
  claim @road() == (old self).road().after(moves)
  claim @history.start == old @history.start
  claim @history.turns == old @history.turns + [Turn { moves, road: @road() }]

  @history.play(moves)
  for racer in 0..racer_count { @distances[racer] += @history.now().cars[racer].speed }
}

// Takes back all but this many turns. A race that was over is then open again.
pub fn Race.rewind(edit self, kept: Size) {
  proved require kept < @turn()
  claim @laps == old @laps and @history.start == old @history.start
  claim @history.turns == (old @history.turns)[..kept] and not @has_finished()

  while @turn() > kept { @take_back() }
}

fn Race.take_back(edit self) {
  proved require @turn() > 0

  for racer in 0..racer_count { @distances[racer] -= @history.now().cars[racer].speed }
  @history.take_back()
}

// Racers who are level share a place. The leader's place is 1.
pub fn Race.place(self, racer: Racer) -> Int {
  1 + @distances.count(distance => distance > @distances[racer])
}

// Of the racers who finish on the same turn, the one who gets farthest wins. There may be several.
pub fn Race.has_won(self, racer: Racer) -> Bool {
  claim result
    == (@distances[racer] >= @laps * ring_size
      and every other in 0..racer_count { @distances[other] <= @distances[racer] })

  @has_finished() and @place(racer) == 1
}

pub proof fn a_finished_race_has_a_winner(race: Race) {
  claim race.has_finished() == any racer in 0..racer_count { race.has_won(racer) }
}
