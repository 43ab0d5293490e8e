// Writes the JSON of a study for a test. It has the examples' line and fluids, a steady 66 bar and
// one gas rate, but for the fields that the test gives.
import json
import ./samples { history_json, offshore_json }
import ./study

// In RFC 3339. Nothing here is checked, so that a test can give what a study mustn't have.
pub type Time = Text

// A day of January 2027 and a time such as "06:00", in the examples' offset.
pub fn jan(day: Int, time: Str) -> Time { "2027-01-{day.zero_pad(2)}T{time}:00+01:00" }

pub data LastPig { launched: Time, cleared: Time, left_l: Int }

// Each list has a time and the value from then. What's none is left out of the file.
pub data StudyFile {
  pig_speeds: (F64, F64) = (2.0, 5.0),  // the lowest and the highest
  segments: Text? = none,               // JSON, in place of the examples'
  liquids: Text? = none,                // the same
  free_volume_l: Int = 150_000,
  drain_l_per_min: Int = 2500,
  drain_changes: List<(Time, Int)>? = none,
  pressures: List<(Time, Int)> = [(jan(11, "00:00"), 66)],
  settle_min: Int? = none,
  running_rates: List<(Time, Int)>? = none,
  last_pig: LastPig? = none,
  launches: (Time, Time, Int),                            // the first, the last and the step
  gas_rates: (Int, Int, Int) = (130_000, 130_000, 1000),  // the same
}

pub const fall_at_ten: List<(Time, Int)> = [(jan(11, "00:00"), 78), (jan(11, "10:00"), 66)]

pub const offshore_example = StudyFile {
  pressures: fall_at_ten,
  settle_min: 2160,
  launches: (jan(11, "06:00"), jan(13, "06:00"), 1440),
  gas_rates: (70_000, 160_000, 30_000),
}

pub const history_example = StudyFile {
  free_volume_l: 135_000,
  pressures: fall_at_ten,
  settle_min: 2160,
  running_rates: [(jan(10, "00:00"), 130_000), (jan(11, "18:00"), 100_000)],
  last_pig: LastPig { launched: jan(11, "01:00"), cleared: jan(11, "04:30"), left_l: 5000 },
  launches: (jan(11, "03:00"), jan(13, "03:00"), 720),
  gas_rates: (70_000, 130_000, 60_000),
}

test "the two examples here are those in examples/" {
  expect study.read(offshore_example.json()) == study.read(offshore_json)
  expect study.read(history_example.json()) == study.read(history_json)
}

pub fn StudyFile.json(self) -> Text {
  example = json.parse(offshore_json) catch _ { panic("the example is JSON") }
  line = json.object()
    .float("min_pig_speed_m_s", @pig_speeds.0)
    .float("max_pig_speed_m_s", @pig_speeds.1)
    .raw("segments", @segments else example.at("line").at("segments").json())

  var file = json
    .object()
    .object("line", line)
    .raw("gas", example.at("gas").json())
    .raw("liquids", @liquids else example.at("liquids").json())
    .object("catcher", @catcher())
    .object("inlet_pressure", @inlet_pressure())
    .object("window", @window())
  if @running_rates is not none or @last_pig is not none {
    file = file.object("history", @history())
  }

  file.finish()
}

fn StudyFile.catcher(self) -> json.Writer {
  usual =
    json.object().int("free_volume_l", @free_volume_l).int("drain_l_per_min", @drain_l_per_min)
  changes = @drain_changes else return usual
  usual.raw_list("drain_changes", entries(changes, "drain_l_per_min"))
}

fn StudyFile.inlet_pressure(self) -> json.Writer {
  forecast = json.object().float("step_bar", 0.5).raw_list("forecast", entries(@pressures, "bar"))
  minutes = @settle_min else return forecast
  forecast.int("settle_min", minutes)
}

fn StudyFile.history(self) -> json.Writer {
  rates = @running_rates else panic("a last pig needs running rates")
  history = json.object().raw_list("rates", entries(rates, "sm3_h"))
  last = @last_pig else return history
  times = json.object().text("launched", last.launched).text("cleared", last.cleared)
  history.object("last_pig", times.int("left_l", last.left_l))
}

fn StudyFile.window(self) -> json.Writer {
  (first, last, step_min) = @launches
  (low, high, step) = @gas_rates
  json
    .object()
    .object(
      "launch",
      json.object().text("first", first).text("last", last).int("step_min", step_min),
    )
    .object("gas_rate_sm3_h", json.object().int("min", low).int("max", high).int("step", step))
}

fn entries(list: [(Time, Int)], name: Str) -> List<Text> {
  list.map(((from, value)) => json.object().text("from", from).int(name, value).finish())
}
