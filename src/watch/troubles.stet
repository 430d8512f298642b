// What comparing found in one window. Most sensors keep in step with all of their companions, so
// only the others are recorded.

import ../tie { Parting, Tie }

// How a tie fared in this window. If the two weren't compared, they neither parted nor kept in
// step.
pub data Check { tie: Tie, is_compared: Bool, parting: Parting? }

pub fn Check.can_vote(self) -> Bool { @tie.is_usual and @is_compared }

// It can vote, and the two kept in step.
pub fn Check.vouches(self) -> Bool { @can_vote() and @parting is none }

// A sensor that may be astray, most often because it parted from a companion. Its witnesses are the
// sensors that have it as a usual companion, and kept in step with it.
pub data Trouble { sensor: Size, checks: List<Check>, witnesses: List<Size> = [] }

pub spec fn Trouble.is_among(self, sensors: Int) -> Bool {
  @sensor < sensors
    and (every check in @checks { check.tie.companion < sensors })
    and every witness in @witnesses { witness < sensors }
}

// The sensors that parted from a companion, in order. `places` has where each sensor is among them.
pub type Troubles { pub readonly all: List<Trouble>, places: List<Size?> }
  claim every trouble in @all { trouble.is_among(@places.size) }
  claim every each in @places {
    if each is some(place) { place < @all.size }
  }

pub fn Troubles.new(take found: List<Trouble>, sensors: Size) -> Troubles {
  proved require every trouble in found { trouble.is_among(sensors) }
  claim never panics
  claim result.sensors() == sensors

  var all = found, places = List<Size?>.filled(sensors, none)
  all.sort_by_int(trouble => trouble.sensor)
  for place, trouble in all { places[trouble.sensor] = place }
  Troubles { all, places }
}

// Returns how many sensors there are, whether in trouble or not.
pub fn Troubles.sensors(self) -> Size { @places.size }

pub fn Troubles.has(self, sensor: Size) -> Bool {
  proved require sensor < @sensors()

  @places[sensor] is not none
}

pub fn Troubles.has_parted(self, sensor: Size, companion: Size) -> Bool {
  proved require sensor < @sensors()
  claim never panics

  place = @places[sensor] else return false
  @all[place].checks.any(check => check.tie.companion == companion and check.parting is not none)
}

// A sensor that isn't in trouble needs no witness.
pub fn Troubles.add_witness(edit self, sensor: Size, witness: Size) {
  proved require sensor < @sensors(), witness < @sensors()
  claim never panics
  claim @sensors() == (old self).sensors()

  if @places[sensor] is some(place) { @all[place].witnesses.push(witness) }
}
