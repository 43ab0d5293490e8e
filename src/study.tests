import ./samples { offshore_json, offshore_with, with_part }
import ./study_file { LastPig, StudyFile, Time, jan, offshore_example }

fn complaint_about(text: Str) -> Text {
  _ = read(text) catch e { return e.message }
  "accepted"
}

fn complaint_of(file: StudyFile) -> Text { complaint_about(file.json()) }

fn complaint(part: Str, replacement: Str) -> Text {
  complaint_about(offshore_with(part, replacement))
}

test "the example is read" {
  given = read(offshore_json)
  expect given.line.segments.map(segment => segment.name)
    == ["riser", "seabed", "shelf", "landfall"]
  expect given.catcher == Catcher { free_volume_l: 150_000, drain_l_per_min: 2500 }
}

test "a misspelled liquid isn't left out" {
  expect complaint(`"water"`, `"watr"`).contains("watr isn't allowed here")
}

test "a segment that can't exist is refused" {
  expect complaint(`"length_m": 110`, `"length_m": 109`)
    == `"line.segments[0]": can't rise or fall by more than its length`
  expect complaint(`"length_m": 110`, `"length_m": 0`)
    == `"line.segments[0].length_m": must be 0.001 to 2000000`
  expect complaint(`: 380`, `: 0.38`) == `"line.segments[3].diameter_mm": must be 10 to 5000`
  expect complaint(`: 380`, `: "NaN"`) == `"line.segments[3].diameter_mm": must be a finite number`
  expect complaint(`"start_elevation_m": -20`, `"start_elevation_m": -21`)
    == `"line.segments[3].start_elevation_m": must be where the segment before it ends`
}

test "bounds that are the wrong way round are refused" {
  expect complaint(`_m_s": 2`, `_m_s": 6`) == `"line": min_pig_speed_m_s is above max_pig_speed_m_s`
  expect complaint("13T06:00", "11T05:00") == `"window.launch": first is after last`
  expect complaint(`"min": 70000`, `"min": 170000`) == `"window.gas_rate_sm3_h": min is above max`
}

test "the forecast has to give one pressure for each launch" {
  expect complaint("T00:00", "T06:00") == "accepted"
  expect complaint("T00:00", "T06:01") == "the pressure forecast starts after the first launch"
  expect complaint("T00:00", "T10:00")
    == `"inlet_pressure.forecast": each time must be later than the one before`
}

fn settling_in(minutes: Str) -> Text { complaint(`"settle_min": 2160`, `"settle_min": ` + minutes) }

test settling_in {
  "0"       => "accepted"
  "1000000" => "accepted"
  "-1"      => `"inlet_pressure.settle_min": must be 0 to 1000000`
  "1000001" => `"inlet_pressure.settle_min": must be 0 to 1000000`
  "1.5"     => `"inlet_pressure.settle_min": must be a whole number`
}

test "the settling time may be left out only if there's one pressure" {
  unsettled = offshore_with(`"settle_min": 2160,`, each("", `"settle_min": null,`))
  expect complaint_about(unsettled)
    == `"inlet_pressure": needs settle_min, since the forecast has more than one pressure`

  steady = StudyFile { launches: offshore_example.launches }.json()
  expect complaint_about(steady) == "accepted"
  expect complaint_about(with_part(steady, `"step_bar"`, `"settle_min": null, "step_bar"`))
    == "accepted"
}

test "a window that would use up the memory is refused" {
  // A slip in the year makes this 95 million plans.
  launches = (jan(11, "06:00"), Text("2072-01-13T06:00:00+01:00"), 1)
  expect read(StudyFile { ..offshore_example, launches }.json()) fails Invalid { .. }
}

test "a window may have 2,000,000 plans and no more" {
  too_many = `"window": can't have more than 2,000,000 plans (launches times gas rates)`
  one_launch = StudyFile { launches: (jan(11, "06:00"), jan(11, "06:00"), 1440) }
  expect complaint_of(StudyFile { ..one_launch, gas_rates: (70_000, 2_069_999, 1) }) == "accepted"
  expect complaint_of(StudyFile { ..one_launch, gas_rates: (70_000, 2_070_000, 1) }) == too_many

  widest = StudyFile {
    launches: ("0001-01-11T06:00:00+01:00", "9999-01-13T06:00:00+01:00", 1),
    gas_rates: (70_000, 100_000_000, 1),
  }

  expect complaint_of(widest) == too_many
}

test "other mistakes say where they are" {
  expect complaint(`"step": 30000`, `"step": 0`)
    == `"window.gas_rate_sm3_h.step": must be 1 to 100000000`
  expect complaint("13T06:00:00+01:00", "13T06:00")
    == `"window.launch.last": must be a time such as 2027-01-11T06:00:00+01:00`
  expect complaint(`"gas":`, `"gas"`) == "must be JSON, but has a syntax error at line 12, column 9"
}

// The example's first launch is at 06:00 on the 11th.
fn running_at(take running_rates: List<(Time, Int)>) -> Text {
  complaint_of(StudyFile { ..offshore_example, running_rates })
}

test "a history has to give one rate for each launch" {
  expect running_at([(jan(11, "06:00"), 1), (jan(11, "06:01"), 100_000_000)]) == "accepted"
  expect running_at([]) == `"history.rates": needs at least one rate`
  expect running_at([(jan(11, "06:01"), 1)]) == "the history's rates start after the first launch"
  expect running_at([(jan(11, "06:00"), 1), (each(jan(11, "06:00"), jan(11, "05:59")), 2)])
    == `"history.rates": each time must be later than the one before`
}

test "a running rate has the range of the window's" {
  expect running_at([(jan(11, "06:00"), each(0, 100_000_001))])
    == `"history.rates[0].sm3_h": must be 1 to 100000000`
}

test "the settling time may be left out only if there's one running rate" {
  var steady = StudyFile { launches: offshore_example.launches }
  steady.running_rates = [(jan(11, "00:00"), 70_000)]
  expect complaint_of(steady) == "accepted"
  steady.running_rates = [(jan(11, "00:00"), 70_000), (jan(12, "00:00"), 130_000)]
  expect complaint_of(steady)
    == "inlet_pressure needs settle_min, since the history has more than one rate"
}

// The rates start at 01:00 on the 10th.
fn after_pig(launched: Time, cleared: Time, left_l: Int) -> Text {
  complaint_of(StudyFile {
    ..offshore_example,
    running_rates: [(jan(10, "01:00"), 70_000)],
    last_pig: LastPig { launched, cleared, left_l },
  })
}

test "the last pig is launched once the rates start, and is cleared after that" {
  expect after_pig(jan(10, "01:00"), jan(10, "01:01"), 0) == "accepted"
  expect after_pig(jan(30, "01:00"), jan(31, "01:00"), 0) == "accepted"
  expect after_pig(jan(10, "00:59"), jan(10, "04:00"), 0)
    == `"history": the rates start after the last pig was launched`
  expect after_pig(jan(10, "02:00"), each(jan(10, "02:00"), jan(10, "01:59")), 0)
    == `"history.last_pig": cleared must be after launched`
}

test "the last pig may leave up to 1,000,000,000 liters" {
  expect after_pig(jan(10, "01:00"), jan(10, "04:00"), 1_000_000_000) == "accepted"
  expect after_pig(jan(10, "01:00"), jan(10, "04:00"), each(-1, 1_000_000_001))
    == `"history.last_pig.left_l": must be 0 to 1000000000`
}

fn draining_at(take drain_changes: List<(Time, Int)>) -> Text {
  complaint_of(StudyFile { ..offshore_example, drain_changes })
}

test "no drain changes are the same as an empty list" {
  expect read(StudyFile { ..offshore_example, drain_changes: [] }.json()) == read(offshore_json)
}

test "drain changes may come at any time, but in strict order" {
  expect draining_at([("0001-01-01T00:00:00Z", 0), ("9999-01-01T00:00:00Z", 0)]) == "accepted"

  noon = jan(12, "12:00")
  expect draining_at([(noon, 0), ("2027-01-12T11:00:01Z", 1)]) == "accepted"
  expect draining_at([(noon, 0), (each("2027-01-12T11:00:00Z", "2027-01-12T12:30:00+02:00"), 1)])
    == `"catcher.drain_changes": each time must be later than the one before`
}

test "a drain change has the range of the usual rate" {
  expect draining_at([(jan(12, "12:00"), each(0, 1_000_000_000))]) == "accepted"
  expect draining_at([(jan(12, "12:00"), each(-1, 1_000_000_001))])
    == `"catcher.drain_changes[0].drain_l_per_min": must be 0 to 1000000000`
}
