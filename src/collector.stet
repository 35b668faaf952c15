// Keeps account of where the pumped liquid went, and of which tubes are still fresh.

import ./units { PositiveVolume, Volume }

pub data Rack { id: Int, tube_count: Int, capacity: PositiveVolume }

// Where a tube stands. Positions count from 1.
pub data Place { rack: Int, position: Int }

// Where the liquid that leaves the tubing goes.
pub type Outlet = waste | tube(Place)

// A tube that received what left the outlet between the pumped volumes `from` and `to`.
pub data Tube { place: Place, capacity: PositiveVolume, from: Volume, to: Volume }

pub fn Tube.volume(self) -> Int { @to - @from }

pub fn Tube.has_overflowed(self) -> Bool { @volume() > @capacity }

pub type Collector {
  pub readonly pumped: Volume = 0,
  pub readonly waste: Volume = 0,
  pub readonly tubes: List<Tube> = [],
  pub readonly rack: Rack? = none,
  // The last position that has been used in the rack.
  pub readonly last_position: Int = 0,
}
  // **Accounting.** No microliter is in two tubes, and the waste is exactly those that are in none.
  claim every tube in @tubes { tube.from < tube.to <= @pumped }
  claim every j in 0..@tubes.size {
    every i in 0..j { @tubes[i].to <= @tubes[j].from }
  }
  claim @waste + @tubes.sum(tube => tube.to - tube.from) == @pumped
  // **Fresh tubes.** No place is filled twice, and a rack's tubes are all of one size.
  claim every j in 0..@tubes.size {
    every i in 0..j {
      if @tubes[i].place.rack == @tubes[j].place.rack {
        @tubes[i].place.position < @tubes[j].place.position
          and @tubes[i].capacity == @tubes[j].capacity
      }
    }
  }
  claim every tube in @tubes { tube.place.position >= 1 }
  // A rack's tubes are used in order from position 1, and none is skipped.
  claim every index, tube in @tubes {
    tube.place.position == used_in(@tubes[..index], tube.place.rack) + 1
  }
  claim if @rack is some(rack) { @last_position == used_in(@tubes, rack.id) }
  claim if @rack is some(rack) {
    0 <= @last_position <= rack.tube_count and every tube in @tubes {
      if tube.place.rack == rack.id {
        tube.place.position <= @last_position and tube.capacity == rack.capacity
      }
    }
  }

spec fn used_in(tubes: [Tube], rack: Int) -> Int { tubes.count(tube => tube.place.rack == rack) }

pub spec fn Collector.volume_in(self, outlet: Outlet) -> Int {
  match outlet {
    :waste => @waste
    :tube(place) => @tubes.sum(tube => if tube.place == place { tube.to - tube.from } else { 0 })
  }
}

pub spec fn Collector.nothing_overflowed(self) -> Bool {
  every tube in @tubes { tube.to - tube.from <= tube.capacity }
}

pub fn Collector.new() -> Collector { Collector {} }

// Puts a rack under the outlet. One that was there before goes on after its last used tube, so this
// returns false if it no longer has that tube.
pub fn Collector.load_rack(edit self, rack: Rack) -> Bool {
  proved require rack.tube_count >= 1
  claim result == every tube in @tubes {
    if tube.place.rack == rack.id {
      tube.place.position <= rack.tube_count and tube.capacity == rack.capacity
    }
  }

  claim if result { @rack == rack } else { identical(self, old self) }
  claim @pumped == old @pumped and @tubes == old @tubes

  var last_position = 0
  if @tubes.find_last_where(tube => tube.place.rack == rack.id) is some(index) {
    last_used = @tubes[index]
    if last_used.place.position > rack.tube_count or last_used.capacity != rack.capacity {
      return false
    }

    last_position = last_used.place.position
  }

  (@rack, @last_position) = (rack, last_position)
  true
}

pub fn Collector.remove_rack(edit self) { @rack = none }

pub fn Collector.tubes_left(self) -> Int {
  rack = @rack else return 0
  rack.tube_count - @last_position
}

// Returns the tube that got the latest liquid, if it's still under the outlet.
pub fn Collector.current_tube(self) -> Tube? {
  (tube, rack) = (try @tubes.last(), try @rack)
  if tube.place.rack == rack.id and tube.to == @pumped { tube } else { none }
}

// Returns the next unused tube, still empty. It isn't used up until liquid is poured into it.
pub fn Collector.fresh_tube(self) -> Tube? {
  rack = try @rack
  if @last_position >= rack.tube_count { return none }
  place = Place { rack: rack.id, position: @last_position + 1 }
  Tube { place, capacity: rack.capacity, from: @pumped, to: @pumped }
}

// Records that everything up to the pumped volume `to` went to the waste.
pub fn Collector.discard(edit self, to: Volume) {
  proved require to > @pumped
  claim @pumped == to and @tubes == old @tubes

  (@waste, @pumped) = (@waste + (to - @pumped), to)
}

// Records that everything up to the pumped volume `to` went into the current tube or the fresh one.
pub fn Collector.pour(edit self, tube: Tube, to: Volume) {
  proved require to > @pumped
  proved require tube == @current_tube() or tube == @fresh_tube()
  claim @pumped == to and @waste == old @waste
  claim @tubes == (old @tubes).filter(other => other.place != tube.place) + [Tube { ..tube, to }]

  if tube.volume() > 0 {
    @tubes[@tubes.size - 1].to = to
  } else {
    @tubes.push(Tube { ..tube, to })
    @last_position = tube.place.position
  }

  @pumped = to
}
