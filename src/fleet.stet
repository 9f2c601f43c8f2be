// Every wagon and wheel set on both railways. Nothing outside this module can move a wagon or touch
// a wheel set, so the claims on Fleet hold for the whole game.
import ./clock { Minute }
import ./equipment { train_length }
import ./gauge { Gauge, Sides, both }
import ./shipment { LoadKey, Shipment, Shortage }

pub type Kind = ordinary | adjustable

// The kinds of track that each side has, in the order that a wagon meets them. A wagon that's at a
// crane, the jacks or the changer counts as being in the sidings that it will come back to.
pub type Zone = depot | loading | inbound | arrival | sidings | departure | outbound | unloading

// The lines and the arrival and departure tracks each hold one train. The sidings hold as many
// wagons as the yard has built for, and the countries' own tracks have no limit.
pub spec fn holds_one_train(zone: Zone) -> Bool {
  zone is :inbound | :arrival | :departure | :outbound
}

pub data Track { gauge: Gauge, zone: Zone }

pub data Wagon {
  kind: Kind,
  wheels: Gauge,
  track: Track,
  spot: Size,     // Its position on the track, from 0.
  since: Minute,  // When it came onto the track.
  load: Shipment? = none,
}

pub fn Wagon.is_on(self, gauge: Gauge, zone: Zone) -> Bool { @track == Track { gauge, zone } }

// A position in `Fleet.wagons`. No wagon is ever scrapped, so an id stays valid.
pub type WagonId = Size

pub type Fleet {
  pub readonly wagons: List<Wagon> = [],
  pub readonly spare_wheels: Sides<Size> = both(0),
  pub readonly wheels_bought: Sides<Size> = both(0),
  pub readonly adjustables_bought: Size = 0,
}
  // No wagon stands on track that its wheels don't fit.
  claim every wagon in @wagons { wagon.wheels == wagon.track.gauge }
  // The wheel sets under wagons and in the racks are exactly those that were bought.
  claim fixed_sets(@wagons, :standard) + @spare_wheels.standard == @wheels_bought.standard
  claim fixed_sets(@wagons, :broad) + @spare_wheels.broad == @wheels_bought.broad
  claim @wagons.count(wagon => wagon.kind == :adjustable) == @adjustables_bought
  // A track that holds one train never has more wagons than that.
  claim every gauge: Gauge {
    every zone: Zone {
      if holds_one_train(zone) {
        @wagons.count(wagon => wagon.is_on(gauge, zone)) <= train_length
      }
    }
  }

spec fn fixed_sets(wagons: [Wagon], gauge: Gauge) -> Int {
  wagons.count(wagon => wagon.kind == :ordinary and wagon.wheels == gauge)
}

// Counts the wheel sets that exist, as standard, broad and adjustable ones.
pub spec fn Fleet.wheel_sets(self) -> (Int, Int, Int) {
  (
    fixed_sets(@wagons, :standard) + @spare_wheels.standard,
    fixed_sets(@wagons, :broad) + @spare_wheels.broad,
    @wagons.count(wagon => wagon.kind == :adjustable),
  )
}

// Counts the wagons in the west's sidings and in the east's.
pub spec fn Fleet.in_sidings(self) -> (Int, Int) {
  (@count_on(:standard, :sidings), @count_on(:broad, :sidings))
}

// Every wagon that isn't one of `ids` is just as it was.
pub spec fn Fleet.differs_only_in(self, ids: [WagonId], before: Fleet) -> Bool {
  @wagons.size == before.wagons.size
    and every id, wagon in before.wagons { ids.has(id) or @wagons[id] == wagon }
}

// Every wagon is just as it was, apart from its position on its track.
pub spec fn Fleet.differs_only_in_spots(self, before: Fleet) -> Bool {
  @wagons.size == before.wagons.size and every id, wagon in before.wagons {
    @wagons[id] == Wagon { ..wagon, spot: @wagons[id].spot }
  }
}

// Every wagon that's in a depot was there already.
pub spec fn Fleet.adds_nothing_to_depots(self, before: Fleet) -> Bool {
  every id, wagon in @wagons {
    if wagon.track.zone is :depot { before.wagons.get(id) == wagon }
  }
}

// Counts the wagons that carry the shipment with this key.
pub spec fn Fleet.carrying(self, key: LoadKey) -> Int {
  @wagons.count(wagon => wagon.load?.key() == key)
}

pub spec fn Fleet.has_same_loads_as(self, before: Fleet) -> Bool {
  every key: LoadKey { @carrying(key) == before.carrying(key) }
}

pub fn Fleet.new() -> Fleet { Fleet {} }

pub fn Fleet.count_on(self, gauge: Gauge, zone: Zone) -> Size {
  @wagons.count(wagon => wagon.is_on(gauge, zone))
}

pub fn Fleet.ids_on(self, gauge: Gauge, zone: Zone) -> List<WagonId> {
  claim result.size == @count_on(gauge, zone)
  claim every id in result { id < @wagons.size and @wagons[id].is_on(gauge, zone) }
  claim every id, wagon in @wagons {
    if wagon.is_on(gauge, zone) { result.has(id) }
  }

  claim every i in 0..result.size {
    every j in i + 1..result.size { result[i] < result[j] }
  }

  var ids = List<WagonId>()
  for id, wagon in @wagons {
    if wagon.is_on(gauge, zone) { ids.push(id) }
  }

  ids
}

pub fn Fleet.idle_wagon(self, gauge: Gauge, kind: Kind) -> WagonId? {
  @wagons.find_where(wagon => wagon.is_on(gauge, :depot) and wagon.kind == kind)
}

fn free_spot(wagons: [Wagon], track: Track) -> Size {
  taken = Set.of(wagons.filter_map(wagon => if wagon.track == track { wagon.spot } else { none }))
  var spot: Size = 0
  while taken.has(spot) { spot += 1 }
  spot
}

// A new wagon comes with its wheels, and is delivered to a country's depot.
pub fn Fleet.buy_wagon(edit self, kind: Kind, gauge: Gauge, now: Minute) {
  track = Track { gauge, zone: :depot }
  @wagons.push(Wagon { kind, wheels: gauge, track, spot: free_spot(@wagons, track), since: now })
  match kind {
    :ordinary => @wheels_bought.on(gauge) += 1
    :adjustable => @adjustables_bought += 1
  }
}

pub fn Fleet.buy_wheel_set(edit self, gauge: Gauge) {
  @spare_wheels.on(gauge) += 1
  @wheels_bought.on(gauge) += 1
}

// Moves a wagon to another track on the side where it already is.
pub fn Fleet.shunt(edit self, id: WagonId, zone: Zone, now: Minute) {
  proved require id < @wagons.size
  proved require if holds_one_train(zone) {
    @count_on(@wagons[id].track.gauge, zone) < train_length
  }

  claim @wagons == (old @wagons).with_item_at(id, Wagon {
    ..(old @wagons)[id],
    track: Track { gauge: (old @wagons)[id].track.gauge, zone },
    spot: @wagons[id].spot,
    since: now,
  })

  track = Track { gauge: @wagons[id].track.gauge, zone }
  spot = free_spot(@wagons, track)
  edit wagon = @wagons[id]
  (wagon.track, wagon.spot, wagon.since) = (track, spot, now)
}

// Moves a wagon to the sidings across the border. An adjustable wagon slides its wheels to the
// other width. An ordinary one takes a spare set, and its own goes into the rack.
pub fn Fleet.cross(edit self, id: WagonId, now: Minute) {
  require @wagons[id].kind is :adjustable or @spare_wheels.on(@wagons[id].wheels.other()) > 0

  from = @wagons[id].wheels
  track = Track { gauge: from.other(), zone: :sidings }
  spot = free_spot(@wagons, track)
  if @wagons[id].kind is :ordinary {
    @spare_wheels.on(track.gauge) -= 1
    @spare_wheels.on(from) += 1
  }

  edit wagon = @wagons[id]
  (wagon.wheels, wagon.track, wagon.spot, wagon.since) = (track.gauge, track, spot, now)
}

// Moves each wagon that's beyond the first `places` of a side's sidings to the first free spot.
pub fn Fleet.close_up_sidings(edit self, gauge: Gauge, places: Size) {
  track = Track { gauge, zone: :sidings }
  for id in 0..@wagons.size {
    if @wagons[id].track == track and @wagons[id].spot >= places {
      @wagons[id].spot = free_spot(@wagons, track)
    }
  }
}

pub fn Fleet.load(edit self, id: WagonId, take shipment: Shipment) {
  require @wagons[id].load is none

  @wagons[id].load = shipment
}

pub fn Fleet.unload(edit self, id: WagonId) -> Shipment {
  @wagons[id].load.take() else panic("only a loaded wagon is unloaded")
}

// Adds to the waiting time of a wagon's load. An empty wagon's waits aren't recorded.
pub fn Fleet.record_wait(edit self, id: WagonId, shortage: Shortage, minutes: Int) {
  if edit @wagons[id].load is some(shipment) { shipment.waits.add(shortage, minutes) }
}
