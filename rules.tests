fn power(sensor: Sensor, stage: Stage, measurement: Int) -> Percent {
  recipe(sensor, stage).power_for(measurement)
}

test power {
  :humidity, :pinning, 84     => 100
  :humidity, :pinning, 85     => 40
  :humidity, :pinning, 95     => 0
  :humidity, :colonizing, 84  => 0
  :airflow, :fruiting, 899    => 10
  :airflow, :fruiting, 900    => 50
  :airflow, :fruiting, 1300   => 100
  :airflow, :colonizing, 1300 => 10
}

test "damper air never gets more mist, and staler air never gets less fan" {
  stage = each(Stage.all)
  for n in 0..100 {
    expect power(:humidity, stage, n + 1) <= power(:humidity, stage, n)
  }

  for n in 0..6000 {
    expect power(:airflow, stage, n + 1) >= power(:airflow, stage, n)
  }
}

test "the first rule that fits applies, however many there are and in any order" (limits: [i8; 6]) {
  rules = List.filled_by(each(0..=6), i => Rule { below: limits[i], power: i })
  for measurement in -129..=128 {
    expected = rules.find_where(rule => measurement < rule.below) else 100
    expect RuleTable { rules, otherwise: 100 }.power_for(measurement) == expected
  }
}
