test Limit.label {
  :spacing                   => "the flash spacing"
  :period                    => "the period"
  :margin                    => "the margin"
  :lamp_delay(:first)        => "the first lamp's delay"
  :lamp_pulse(:second)       => "the second lamp's pulse"
  :lamp_recovery(:first)     => "the first lamp's recovery"
  :shutter_delay(:second)    => "the second shutter's delay"
  :shutter_pulse(:first)     => "the first shutter's pulse"
  :shutter_recovery(:second) => "the second shutter's recovery"
  :shortest_pump(:first)     => "the first laser's shortest pump"
  :longest_pump(:second)     => "the second laser's longest pump"
  :shortest_exposure(:first) => "the shortest first exposure"
  :longest_exposure(:second) => "the longest second exposure"
  :camera_delay              => "the camera's delay"
  :interframe                => "the camera's interframe time"
  :readout                   => "the camera's readout"
  :last_tick                 => "a last tick with every line low"
  :longest_period            => "the card's longest period"
  :rounding                  => "rounding to whole ticks"
}

test "no two limits have the same label" (one: Limit, other: Limit) {
  expect (one.label() == other.label()) == (one == other)
}

test "a conflict names the limits on both its sides, and no others" {
  conflict = Conflict {
    needs: [Amount { limit: :lamp_recovery(:first), nanos: 1_500 }],
    allows: [Amount { limit: :period, nanos: 1_200 }],
  }

  expect conflict.names(:lamp_recovery(:first)) and conflict.names(:period)
  expect not conflict.names(:lamp_recovery(:second))
  expect conflict.shortfall() == 300
}
