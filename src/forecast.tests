import ./samples { at }

fn falling() -> Forecast {
  Forecast {
    step_bar: 0.5,
    forecast: [Period { from: at(6), bar: 70 }, Period { from: at(9), bar: 60 }],
    settle_min: 0,
  }
}

fn pressures_from(when: Time) -> List<Pressure> {
  falling().periods_from(when.moment).map(period => period.bar)
}

test "a period starts at its own time, and the last goes on" {
  expect not falling().covers(at(5, 59).moment)
  expect pressures_from(at(6)) == [70, 60]
  expect pressures_from(at(8, 59)) == [70, 60]
  expect pressures_from(at(9)) == [60]
  expect pressures_from(at(900_000)) == [60]
}

test "a pressure is an earlier one from when it ends until the settling time has passed" {
  settling = Forecast { ..falling(), settle_min: 60 }
  expect settling.earlier_range(at(6).moment) == (0, 0)
  expect settling.earlier_range(at(9).moment - 1us) == (0, 0)
  expect settling.earlier_range(at(9).moment) == (0, 1)
  expect settling.earlier_range(at(10).moment - 1us) == (0, 1)
  expect settling.earlier_range(at(10).moment) == (1, 1)
  expect falling().earlier_range(at(9).moment) == (1, 1)
}

test "a pressure goes up to its step" {
  expect falling().step_for(69.5) == 69.5
  expect falling().step_for(69.501) == 70
}

test "a step that doesn't divide the pressure, or that's larger than it" {
  expect Forecast { ..falling(), step_bar: 0.3 }.step_for(70) == 70.2
  expect Forecast { ..falling(), step_bar: 100 }.step_for(1.1) == 100
}
