// The farm, in three stages: draws become cues, cues become events, and events are played on an
// Rcu. It gives the same report as the plain farm in farm.stet.
//
// The stages run side by side, on three cores if there are that many. In each round, a stage works
// on what the one before it made in the last round, so they share nothing that changes.

import parallel
import ../farm { Options, Report }
import ./cues { Cue, CueMaker }
import ./planner { Planner, Script }
import ./player { Player }

// A round has to be long enough to be worth the cores' meeting at its end.
const blocks_per_round = 4

// Returns none if the run is one that only the plain farm can follow.
pub fn simulate(options: Options) -> Report? {
  if options.processors > planner.most_processors { return none }
  var maker = CueMaker.new(options.seed, try u32.of(options.steps_per_update))
  var plan = Planner.new(options.seed, options.processors, options.steps)
  var play = Player.new(options.processors)
  var run = List<Cue>.filled(cues.run_size(blocks_per_round), 0), next_run = copy run
  var script = Script.new(), next_script = Script.new()
  if not maker.fill(edit run) { return none }
  while plan.steps_left > 0 {
    (is_planned, (is_made, _)) = parallel.both_complete(
      () => plan.plan(run, edit next_script),
      () => parallel.both_complete(
        () => maker.fill(edit next_run),
        () => play.play(script.events()),
      ),
    )

    if not is_planned or not is_made or play.is_lost { return none }
    swap(edit run, edit next_run)
    swap(edit script, edit next_script)
  }

  play.play(script.events())
  play.play(plan.closing_events())
  if play.is_lost { none } else { play.finish() }
}
