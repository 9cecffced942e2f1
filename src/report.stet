// Lays out the report. This is the only place where anything is rounded.
import printf
import unicode
import zone { Zone }
import ./budget { Assessment }
import ./forecast { Forecast }
import ./instants
import ./units { MilliluxSeconds, seconds_per_day, seconds_per_hour }

// `step` is how many millilux-seconds the last printed digit stands for.
pub table Unit     | title: Str         | step: Int {
  lux_hours        | "lux-hours"        | seconds_per_hour
  millilux_seconds | "millilux-seconds" | 1
}

// Where one piece stands now, and where it will end up if there's a plan.
pub data Verdict { assessment: Assessment, forecast: Forecast? }

// `forecast_zone` is the museum's, for the forecast's times. Without a plan, it's none.
pub data Report { unit: Unit, verdicts: List<Verdict>, forecast_zone: Zone?, warnings: List<Text> }

pub fn Report.assessments(self) -> List<Assessment> { @verdicts.map(verdict => verdict.assessment) }

pub fn Report.is_any_over_budget(self) -> Bool {
  @verdicts.any(verdict => verdict.assessment.is_over_budget())
}

pub fn Report.ends_any_over_budget(self) -> Bool {
  @verdicts.any(verdict => verdict.forecast is some(ahead) and ahead.ends_over_budget())
}

// `as_of` is the end of the count, as the user wrote it.
pub fn Report.text(self, as_of: Text?) -> Text uses nothing {
  // No piece or warning is left out, or changed on its way to be laid out.
  claim before render(shown, _) { shown == @assessments() }
  claim before render_warnings(shown) { shown == @warnings }

  var text = ""
  if as_of is some(when) {
    text.add("As of {when}: later display time isn't counted.\n")
  }

  text.add(render(@assessments(), @unit))
  if @forecast_zone is some(museum) {
    text.add(render_forecasts(@verdicts.filter_map(verdict => verdict.forecast), museum, @unit))
  }

  text + render_warnings(@warnings)
}

fn render(assessments: [Assessment], unit: Unit) -> Text {
  var rows: List<List<Text>> = [
    ["Artwork", "Budget", "Measured", "Assumed", "Remaining", "Missing time", "Status"],
  ]
  for assessment in assessments { rows.push(row(assessment, unit)) }
  columns = unicode.format_table(rows, [:left, :right, :right, :right, :right, :right, :left])
  over_budget = assessments.count(assessment => assessment.is_over_budget())
  "Light exposure in {unit.title}\n\n{columns}\nOver budget: {over_budget} of {assessments.size}\n"
}

fn render_forecasts(forecasts: [Forecast], museum: Zone, unit: Unit) -> Text {
  var rows: List<List<Text>> = [["Artwork", "To come", "Remaining at end", "Take down by"]]
  for forecast in forecasts { rows.push(forecast_row(forecast, museum, unit)) }
  columns = unicode.format_table(rows, [:left, :right, :right, :left])
  over_budget = forecasts.count(forecast => forecast.ends_over_budget())
  "\nForecast\n\n{columns}\nOver budget by the end: {over_budget} of {forecasts.size}\n"
}

fn render_warnings(warnings: [Text]) -> Text {
  if warnings.is_empty() { return "" }
  var text = "\nWarnings\n"
  for warning in warnings { text.add("- {printf.replace_control_chars(warning)}\n") }
  text
}

fn row(assessment: Assessment, unit: Unit) -> List<Text> {
  figures = round_cautiously(assessment, unit)
  [
    assessment.name,
    format_steps(figures.budget, unit),
    format_steps(figures.measured, unit),
    format_steps(figures.assumed, unit),
    format_steps(figures.remaining, unit),
    format_seconds(assessment.exposure.missing_seconds),
    if assessment.is_over_budget() { "OVER" } else { "ok" },
  ]
}

fn forecast_row(forecast: Forecast, museum: Zone, unit: Unit) -> List<Text> {
  take_down: Text = match forecast.take_down {
    :already_over => "already over"
    :by(second) => instants.format_in(museum, second)
    :no_need => "no need"
  }

  [
    forecast.name,
    format_exposure(forecast.to_come, unit),
    format_steps(round_down(forecast.remaining_at_end, unit), unit),
    take_down,
  ]
}

// An assessment's amounts, counted in a Unit's steps.
data Figures { budget: i128, measured: i128, assumed: i128, remaining: i128 }

fn round_cautiously(assessment: Assessment, unit: Unit) -> Figures {
  // Exposure is rounded up to the next step, and what's allowed or left is rounded down.
  claim 0 <= result.measured * unit.step - assessment.exposure.measured < unit.step
  claim 0 <= result.assumed * unit.step - assessment.exposure.assumed < unit.step
  claim 0 <= assessment.budget - result.budget * unit.step < unit.step
  claim 0 <= assessment.remaining() - result.remaining * unit.step < unit.step

  // So the figures never contradict the verdict.
  claim (result.remaining < 0) == assessment.is_over_budget()

  Figures {
    budget: round_down(assessment.budget, unit),
    measured: round_up(assessment.exposure.measured, unit),
    assumed: round_up(assessment.exposure.assumed, unit),
    remaining: round_down(assessment.remaining(), unit),
  }
}

fn round_up(amount: MilliluxSeconds, unit: Unit) -> i128 {
  claim 0 <= result * unit.step - amount < unit.step

  (amount + unit.step - 1).floor_div(unit.step)
}

fn round_down(amount: MilliluxSeconds, unit: Unit) -> i128 {
  claim 0 <= amount - result * unit.step < unit.step

  amount.floor_div(unit.step)
}

pub fn format_exposure(amount: MilliluxSeconds, unit: Unit) -> Text {
  format_steps(round_up(amount, unit), unit)
}

fn format_steps(steps: i128, unit: Unit) -> Text {
  match unit {
    :millilux_seconds => steps.text().with_commas()
    :lux_hours => {
      sign = if steps < 0 { "-" } else { "" }
      whole = steps.abs() / 1000
      thousandths = Int(steps.abs() % 1000)
      "{sign}{whole.text().with_commas()}.{thousandths.zero_pad(3)}"
    }
  }
}

// Writes a length of time exactly, as in "2d 5m 1s".
pub fn format_seconds(seconds: Int) -> Text {
  if seconds == 0 { return "none" }
  var parts = List<Text>(), left = seconds
  for (length, letter) in [(seconds_per_day, "d"), (seconds_per_hour, "h"), (60, "m"), (1, "s")] {
    if left >= length { parts.push("{left / length}{letter}") }
    left %= length
  }

  parts.join(" ")
}
