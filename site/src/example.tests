import ./season { Half }

test "every season's example has four bright nights of maintenance" {
  set_time_limit(120s)
  for year in 1900..=2200 {
    for half in Half.all {
      nights = example_plan(Season { year, half }).schedule_before_picks().nights_of(:maintenance)
      expect nights.map(night => night.darkness()) == [Darkness.bright; 4]
    }
  }
}
