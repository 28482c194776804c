// The rules that a cycle's edges have to keep, in terms of the rig's limits.

part of planner

// The solver's unknowns. A lamp's or a shutter's falling edge just follows its rising edge.
type Event = start | lamp(Flash) | shutter(Flash) | open(Flash) | close(Flash)

const event_count = 9

fn Event.index(self) -> Size {
  match self {
    :start => 0
    :lamp(flash) => 1 + Int(flash)
    :shutter(flash) => 3 + Int(flash)
    :open(flash) => 5 + Int(flash)
    :close(flash) => 7 + Int(flash)
  }
}

// Says that from + needs <= to + allows. A rule that allows the period is about the next cycle's
// `to`. Both the solver's numbers and a refusal's words come from these.
data Rule { from: Event, needs: List<Limit>, to: Event, allows: List<Limit> }

fn rule(from: Event, take needs: List<Limit>, to: Event, take allows: List<Limit>) -> Rule {
  Rule { from, needs, to, allows }
}

fn shot_rules(f: Flash) -> List<Rule> {
  [
    // The shutter is triggered while the laser is pumped.
    rule(:lamp(f), [:lamp_delay(f), :shortest_pump(f)], :shutter(f), []),
    rule(:shutter(f), [], :lamp(f), [:lamp_delay(f), :longest_pump(f)]),

    // The flash is inside its exposure.
    rule(:open(f), [:camera_delay, :margin], :shutter(f), [:shutter_delay(f)]),
    rule(:shutter(f), [:shutter_delay(f), :margin], :close(f), [:camera_delay]),
    rule(:open(f), [:shortest_exposure(f)], :close(f), []),
    rule(:close(f), [], :open(f), [:longest_exposure(f)]),

    // The laser has recovered by the next cycle.
    rule(:lamp(f), [:lamp_recovery(f)], :lamp(f), [:period]),
    rule(:shutter(f), [:shutter_recovery(f)], :shutter(f), [:period]),

    // Its pulses are inside the cycle, so a swap can't cut one short or join two together.
    rule(:start, [], :lamp(f), []),
    rule(:lamp(f), [:lamp_pulse(f), :last_tick], :start, [:period]),
    rule(:shutter(f), [:shutter_pulse(f), :last_tick], :start, [:period]),
  ]
}

fn cycle_rules() -> List<Rule> {
  [
    // The flashes are exactly the spacing apart.
    rule(:shutter(:first), [:shutter_delay(:first), :spacing], :shutter(:second), [
      :shutter_delay(:second),
    ]),
    rule(:shutter(:second), [:shutter_delay(:second)], :shutter(:first), [
      :shutter_delay(:first),
      :spacing,
    ]),

    // The camera recovers after each exposure.
    rule(:close(:first), [:interframe], :open(:second), []),
    rule(:close(:second), [:readout], :open(:first), [:period]),

    // Both exposures, and so both flashes, are inside the cycle.
    rule(:start, [], :open(:first), []),
    rule(:close(:second), [:last_tick], :start, [:period]),
    rule(:close(:second), [:camera_delay], :start, [:period]),

    // The cycle fits in a bank.
    rule(:start, [:period], :start, [:longest_period]),
  ]
}

const rules: List<Rule> = cycle_rules() + shot_rules(:first) + shot_rules(:second)
const rule_count = 30
