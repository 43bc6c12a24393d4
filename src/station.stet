// A machine or a pile, once the office's description of it has been checked.

import ./crusher { Crusher }
import ./layout { CrusherSpec, ScreenSpec, StationSpec }
import ./problem { Fault, TonnesPerHour, checked_percent, checked_rate, checked_weight }
import ./screen { Screen }
import ./sieves { Sieves }
import ./stone { Kg, is_grading, no_stone }

pub type Role = crusher(Crusher) | screen(Screen) | pile

pub data Station {
  role: Role,
  capacity: Kg,
  tonnes_per_hour: TonnesPerHour,
  handled_kg: Int = 0,
  // Whether a loop's limit cost it any work in its last turn.
  is_held_back: Bool = false,
}

// Returns the stations that this one feeds.
pub fn Station.outlets(self) -> List<Size> {
  match @role {
    :crusher(crusher) => [crusher.outlet]
    :screen(screen) => [screen.oversize_outlet, screen.undersize_outlet]
    :pile => []
  }
}

// Whether it could work as station `at` of `count`, in a plant with these sieves.
pub spec fn Station.fits(self, at: Int, count: Int, sieves: Sieves) -> Bool {
  @capacity >= 1 and match @role {
    :crusher(crusher) => crusher.outlet < count
      and crusher.outlet != at
      and is_grading(crusher.product, sieves.microns.size)
    :screen(screen) => {
      (over, under) = (screen.oversize_outlet, screen.undersize_outlet)
      over < count and under < count and over != at and under != at and over != under
    }
    :pile => true
  }
}

// Whether it's the kind of station that the office described, with that bin, rate and outlets.
pub spec fn Station.follows(self, spec: StationSpec) -> Bool {
  @capacity == spec.capacity() and match @role {
    :crusher(crusher) => spec is :crusher(given)
      and @tonnes_per_hour == given.tonnes_per_hour
      and crusher.outlet == given.outlet
    :screen(screen) => spec is :screen(given)
      and @tonnes_per_hour == given.tonnes_per_hour
      and screen.oversize_outlet == given.oversize_outlet
      and screen.undersize_outlet == given.undersize_outlet
    :pile => spec is :pile(_)
  }
}

// Whether it's just as it was, except that nothing is holding it back.
pub spec fn Station.is_idle_since(self, before: Station) -> Bool {
  identical(self, Station { ..before, is_held_back: false })
}

// Checks the station at position `at`.
pub fn Station.new(specs: [StationSpec], at: Size, sieves: Sieves) -> Station fails Fault {
  require at < specs.size

  claim if succeeds {
    result.follows(specs[at]) and result.fits(at, specs.size, sieves) and not result.is_held_back
  }

  station = match specs[at] {
    :crusher(spec) => machine(:crusher(crusher_of(spec, sieves)), spec.bin_kg, spec.tonnes_per_hour)
    :screen(spec) => machine(:screen(screen_of(spec, sieves)), spec.bin_kg, spec.tonnes_per_hour)
    :pile(spec) => Station {
      role: :pile,
      capacity: checked_weight(spec.capacity_kg),
      tonnes_per_hour: 0,
    }
  }

  if station.outlets().any(outlet => outlet >= specs.size or outlet == at) { fail :bad_outlet }
  station
}

pub fn Station.count_handled(edit self, kg: Kg) {
  @handled_kg = @handled_kg.checked_add(kg) else panic("a machine has handled 2^63 kg")
}

// Returns the stone that a station starts with.
pub fn Station.opening_stock(self, spec: StationSpec, sieves: Sieves) -> List<Kg> fails Fault {
  claim if succeeds {
    result.size == sieves.microns.size and result.sum() <= @capacity
  }

  claim if succeeds and spec is not :pile(_) { result.sum() == 0 }

  if spec is :pile(pile) and not pile.stock_kg.is_empty() {
    return sieves.stone_of(pile.stock_kg, @capacity) else fail :bad_stock
  }

  no_stone(sieves.class_count())
}

fn machine(take role: Role, bin_kg: Int, rate: Int) -> Station fails Fault {
  capacity = checked_weight(bin_kg)
  tonnes_per_hour = checked_rate(rate)

  // Stone is conveyed once a minute, and a loop is only filled halfway, so a smaller bin would
  // silently hold the machine below its rate.
  if capacity * 30 < tonnes_per_hour * 1000 { fail :bin_too_small }
  Station { role, capacity, tonnes_per_hour }
}

fn crusher_of(spec: CrusherSpec, sieves: Sieves) -> Crusher fails Fault {
  if spec.setting_microns <= 0 { fail :bad_setting }
  Crusher {
    unbroken_classes: sieves.classes_within(spec.setting_microns),
    product: sieves.checked_grading(spec.product),
    outlet: Size.of(spec.outlet) else fail :bad_outlet,
  }
}

fn screen_of(spec: ScreenSpec, sieves: Sieves) -> Screen fails Fault {
  if spec.oversize_outlet == spec.undersize_outlet { fail :bad_outlet }
  Screen {
    fine_classes: sieves.classes_passing(spec.mesh_microns),
    efficiency: checked_percent(spec.efficiency_percent),
    wet_above: checked_percent(spec.wet_above_percent),
    clogs_per_hour: checked_percent(spec.clogs_percent_per_hour),
    clears_per_hour: checked_percent(spec.clears_percent_per_hour),
    oversize_outlet: Size.of(spec.oversize_outlet) else fail :bad_outlet,
    undersize_outlet: Size.of(spec.undersize_outlet) else fail :bad_outlet,
  }
}
