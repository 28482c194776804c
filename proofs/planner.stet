// Why a request that the planner refuses is impossible.

part of planner

// A plan's edges, in the order of `Event.index`.
spec fn event_times(plan: Plan) -> [Int; event_count] {
  [
    0,
    plan.first.lamp.rise,
    plan.second.lamp.rise,
    plan.first.shutter.rise,
    plan.second.shutter.rise,
    plan.first.camera.rise,
    plan.second.camera.rise,
    plan.first.camera.fall,
    plan.second.camera.fall,
  ]
}

// No rule is stricter than the request and the devices make it.
proof fn rules_ask_no_more(plan: Plan, rig: Rig, delays: Delays, request: Request) {
  claim if plan.fulfills(rig, delays, request) {
    Problem.new(rig, delays, request).keeps_all(event_times(plan))
  }
}
