// The farm, in three stages: draws become cues, cues become events, and events are played on an
// Rcu. It gives the same report as the plain farm in farm.stet.

import ../farm { Options, Report }
import ./cues { Cue, CueMaker }
import ./planner { Planner, Script }
import ./player { Player }

// Returns none if the run is one that only the plain farm can follow.
pub fn simulate(options: Options) -> Report? {
  if options.processors > planner.most_processors { return none }
  var maker = CueMaker.new(options.seed, try u32.of(options.steps_per_update))
  var plan = Planner.new(options.seed, options.processors, options.steps)
  var play = Player.new(options.processors)
  var run = List<Cue>.filled(cues.run_size(1), 0), script = Script.new()
  while plan.steps_left > 0 {
    if not maker.fill(edit run) or not plan.plan(run, edit script) { return none }
    play.play(script.events())
    if play.is_lost { return none }
  }

  play.play(plan.closing_events())
  play.finish()
}
