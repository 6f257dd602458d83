import ./cues { CueMaker }

fn planned_events(seed: Int, processors: Size, steps: Size, steps_per_update: Size) -> List<Event> {
  var maker = CueMaker.new(seed, u32(steps_per_update))
  var planner = Planner.new(Options { seed, processors, steps, steps_per_update })
  var run = List<Cue>.filled(cues.run_size(1), 0), script = Script.new(), events = List<Event>()
  while planner.steps_left > 0 {
    place = maker.place
    expect maker.fill(edit run) and planner.plan(run, place, edit script)
    events.extend(script.events())
  }

  events + planner.closing_events()
}

test "each handler's events are ones that an Rcu allows, and leave it idle" {
  processors = each(1, 70)
  var is_awake = List.filled(processors, true), is_reading = List.filled(processors, false)
  for event in planned_events(3, processors, 20_000, each(1, 10)) {
    p = processor_of(event)
    match event & state_bits {
      planner.free => expect replace(edit is_reading[p], false) and measurements_of(event) != 0
        or (event & unticked) != 0
      planner.idle => {
        expect not is_reading[p]
        is_awake[p] = false
      }
      planner.waking => expect not replace(edit is_awake[p], true)
      updating..=15 => expect (event & 3) < 3 and (event & unticked) == 0
      else => expect is_awake[p] and not replace(edit is_reading[p], true)
    }
  }

  expect not is_awake.has(true)
}

test "no step is lost or repeated where the cues or the picks run out" {
  // With an update in every step, the updates show which processor took each one.
  var rng = random.stream(5, 1)
  updates = planned_events(5, 300, 20_000, 1).filter(event => (event & 24) == updating)
  expect updates.map(event => processor_of(event)) == List.filled_by(20_000, _ => rng.below(300))
}
