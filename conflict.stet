// Why a request is impossible, in terms of the limits that the researcher gave.

import ./rig { Flash }

pub type Limit =
  | spacing
  | period
  | margin
  | lamp_delay(Flash)
  | lamp_pulse(Flash)
  | lamp_recovery(Flash)
  | shutter_delay(Flash)
  | shutter_pulse(Flash)
  | shutter_recovery(Flash)
  | shortest_pump(Flash)
  | longest_pump(Flash)
  | shortest_exposure(Flash)
  | longest_exposure(Flash)
  | camera_delay
  | interframe
  | readout
  | last_tick
  | longest_period
  | rounding

pub table Limit.label(self) -> Text {
  :spacing                  => "the flash spacing"
  :period                   => "the period"
  :margin                   => "the margin"
  :lamp_delay(flash)        => "the {flash.name} lamp's delay"
  :lamp_pulse(flash)        => "the {flash.name} lamp's pulse"
  :lamp_recovery(flash)     => "the {flash.name} lamp's recovery"
  :shutter_delay(flash)     => "the {flash.name} shutter's delay"
  :shutter_pulse(flash)     => "the {flash.name} shutter's pulse"
  :shutter_recovery(flash)  => "the {flash.name} shutter's recovery"
  :shortest_pump(flash)     => "the {flash.name} laser's shortest pump"
  :longest_pump(flash)      => "the {flash.name} laser's longest pump"
  :shortest_exposure(flash) => "the shortest {flash.name} exposure"
  :longest_exposure(flash)  => "the longest {flash.name} exposure"
  :camera_delay             => "the camera's delay"
  :interframe               => "the camera's interframe time"
  :readout                  => "the camera's readout"
  :last_tick                => "a last tick with every line low"
  :longest_period           => "the card's longest period"
  :rounding                 => "rounding to whole ticks"
}

pub data Amount { limit: Limit, nanos: Int }

// The times in `needs` would have to fit in those in `allows`, and they add up to more. A limit
// that counts twice is listed twice.
pub data Conflict { needs: List<Amount>, allows: List<Amount> }

// How many nanoseconds too many are needed. Once they're found, another conflict may be next.
pub fn Conflict.shortfall(self) -> Int {
  @needs.sum(amount => amount.nanos) - @allows.sum(amount => amount.nanos)
}

pub fn Conflict.names(self, limit: Limit) -> Bool {
  @needs.any(amount => amount.limit == limit) or @allows.any(amount => amount.limit == limit)
}

Conflict is Shown {
  fn text(self) -> Text {
    "{sum_text(@needs)} is {@shortfall().with_commas()} ns more than {sum_text(@allows)}"
  }
}

fn sum_text(amounts: [Amount]) -> Text {
  amounts.map(amount => "{amount.limit.label()} ({amount.nanos.with_commas()} ns)").join(" + ")
}
