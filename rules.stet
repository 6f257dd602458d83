// What the farm's rule tables say: how hard to run the misters and fans for a sensor's measurement.

pub module

pub type Percent = Int where 0 <= it <= 100

// Humidity is in percent, and drives the misters. Airflow goes by carbon dioxide in parts per
// million, and drives the fans. Sensors measure from 0 to `full_scale`.
pub table Sensor | full_scale: Int {
  humidity       | 100
  airflow        | 6000
}

// The stages of a crop, each of which needs its own climate.
pub type Stage = colonizing | pinning | fruiting

pub data Rule { below: Int, power: Percent }

// The first rule that a measurement is below applies.
pub data RuleTable { rules: List<Rule>, otherwise: Percent }

pub inline fn RuleTable.power_for(self, measurement: Int) -> Percent {
  claim same as RuleTable.search

  // Which rule applies is hard to predict, so a short table is tried whole, without a branch.
  var power = @otherwise
  match @rules {
    [a, b] => for rule in [b, a] { power = rule.power_or(measurement, power) }
    [a, b, c] => for rule in [c, b, a] { power = rule.power_or(measurement, power) }
    [a, b, c, d] => for rule in [d, c, b, a] { power = rule.power_or(measurement, power) }
    else => power = @search(measurement)
  }

  power
}

inline fn Rule.power_or(self, measurement: Int, other: Percent) -> Percent {
  if measurement < @below { @power } else { other }
}

fn RuleTable.search(self, measurement: Int) -> Percent {
  for rule in @rules {
    if measurement < rule.below { return rule.power }
  }

  @otherwise
}

pub fn recipe(sensor: Sensor, stage: Stage) -> RuleTable {
  match (sensor, stage) {
    (:humidity, :colonizing) => misting_to(70)
    (:humidity, :pinning) => misting_to(95)
    (:humidity, :fruiting) => misting_to(88)
    (:airflow, :colonizing) => venting_to(5000)
    (:airflow, :pinning) => venting_to(600)
    (:airflow, :fruiting) => venting_to(900)
  }
}

fn misting_to(target: Int) -> RuleTable {
  RuleTable {
    rules: [Rule { below: target - 10, power: 100 }, Rule { below: target, power: 40 }],
    otherwise: 0,
  }
}

// The fans never quite stop, since still air breeds mold.
fn venting_to(target: Int) -> RuleTable {
  RuleTable {
    rules: [Rule { below: target, power: 10 }, Rule { below: target + 400, power: 50 }],
    otherwise: 100,
  }
}
