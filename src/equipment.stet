// What has been built in the yard.
import ./gauge { Gauge, Sides, both }

pub const wagons_per_siding = 8

// The longest train, which is also what an arrival or a departure track holds.
pub const train_length = 8

// An engine's wheels can't be changed, so each side has its own.
pub type Machine = engine(Gauge) | crane | jacks | changer

pub const machines: [Machine; 5] = [:engine(:standard), :changer, :crane, :jacks, :engine(:broad)]

pub data Equipment {
  engines: Sides<Size> = both(1),
  cranes: Size = 1,
  jacks: Size = 1,
  changers: Size = 1,
  sidings: Sides<Size> = both(1),
}

pub fn Equipment.count(self, machine: Machine) -> Size {
  match machine {
    :engine(gauge) => @engines.on(gauge)
    :crane => @cranes
    :jacks => @jacks
    :changer => @changers
  }
}

pub fn Equipment.siding_places(self, side: Gauge) -> Size { @sidings.on(side) * wagons_per_siding }

pub fn Equipment.add(edit self, machine: Machine) {
  match machine {
    :engine(gauge) => @engines.on(gauge) += 1
    :crane => @cranes += 1
    :jacks => @jacks += 1
    :changer => @changers += 1
  }
}

pub fn Equipment.remove(edit self, machine: Machine) {
  match machine {
    :engine(gauge) => @engines.on(gauge) -= 1
    :crane => @cranes -= 1
    :jacks => @jacks -= 1
    :changer => @changers -= 1
  }
}
