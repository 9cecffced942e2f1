// lightbudget ARTWORKS READINGS... --max-age TIME
//
// Reads the files, and prints the report. No other module uses a port.
import cli
import io
import system
import tzdata
import zone { Zone }
import ./artworks_file { Catalog }
import ./budget { Artwork, Sensors }
import ./forecast { Forecast }
import ./instants
import ./plan { Plan }
import ./plan_file
import ./plan_warnings
import ./readings_file { ReadingLog }
import ./report
import ./sheet
import ./units { Instant, MaxAge, last_instant }
import ./warnings

// Totals the light on each artwork against its budget, and charges missing time at the worst case.
// ARTWORKS is a CSV file with the columns artwork,sensor,from,to,budget_lux_hours,worst_case_lux.
// READINGS are CSV files with the columns time,sensor,lux.
// The plan is a CSV file with the columns sensor,days,from,to,lux.
// Exits with 1 if any piece is over budget, else with 4 if the plan will put one over, else with 0.
// Exits with 2 for bad input.
data Options {
  artworks: cli.File,
  readings: Files,
  max_age: WholeSeconds,  // how long a reading may hold, such as 90s, 15m or 2h
  zone_name: ZoneName?,   // the museum's time zone, such as Europe/Paris, for dates and clock times
  as_of: Cutoff?,         // count display time only up to this time, or to the end of this date
  plan: cli.File?,        // forecast the rest from this lighting plan, given --as-of and --zone
  exact: Bool,            // print millilux-seconds, with no rounding
}
  where plan is none or as_of is not none or zone_name is not none,
    "--plan needs --as-of and --zone",
    plan is none or as_of is not none, "--plan needs --as-of",
    plan is none or zone_name is not none, "--plan needs --zone",
    zone_name is not none or not (as_of is some(when) and instants.is_date(when)),
    "--as-of is a date, which needs a time zone, so give --zone"

type Files = List<cli.File> where it.size > 0, "needs at least one file"

type WholeSeconds = Duration
  where it >= 1s and it.micros() % 1_000_000 == 0,
    "must be a whole number of seconds, and at least 1s"

type ZoneName = Text
  where tzdata.load(it) is not none,
    "must be a name from the IANA time zone database, such as America/Los_Angeles or UTC"

type Cutoff = Text
  where instants.is_date(it) or instants.parse_timestamp(it) is not none,
    "must be a date, or a time in whole seconds with a zone"

Options is cli.Cli {
  artworks as "ARTWORKS",
  readings as "READINGS",
  max_age as "--max-age TIME",
  zone_name as "--zone NAME",
  as_of as "--as-of WHEN",
  plan as "--plan FILE"
}

// This uses the database that's built in, since the machine's has names for its own zone too.
fn Options.museum_zone(self) -> Zone? { tzdata.load(try @zone_name) }

type BadFile { message: Text }

// Passes a file's text to `parse`, and adds the file's name to any failure.
fn load<T: Owned>(file: cli.File, parse: fn(Str) -> T fails sheet.InvalidInput) -> T {
  text = io.read_text(file.path()) catch e { fail BadFile { message: "{e.unquoted()}" } }
  parse(text) catch e {
    fail BadFile { message: "{file.text()}:{e.line}: {e.message}" }
  }
}

// What a forecast is made from. These artworks still have the display time from `cutoff` on.
data Outlook { artworks: List<Artwork>, cutoff: Instant, plan: Plan }

data Outcome { text: Text, is_any_over_budget: Bool, ends_any_over_budget: Bool }

fn run(options: Options) -> Outcome {
  // There's no outcome unless every file was understood.
  claim if succeeds {
    artworks_file.parse returned _
      and ReadingLog.add_file.calls.size == options.readings.size
      and not ReadingLog.add_file failed _
      and (options.plan is none or plan_file.parse returned _)
  }

  claim if succeeds {
    any judge returned judged {
      result.is_any_over_budget == judged.is_any_over_budget
        and result.ends_any_over_budget == judged.ends_any_over_budget
    }
  }

  // Every piece in the file is judged, with the user's age limit, and cut off only by --as-of.
  claim before judge(judged, _, max_age, _, _) {
    max_age == options.max_age.seconds()
      and any artworks_file.parse returned parsed { judged == counted(parsed.artworks, options) }
  }

  // With a plan, every piece is forecast from just where its count ended.
  claim before judge(judged, _, _, _, given) {
    if given is some(ahead) {
      options.plan is not none
        and judged == ahead.artworks.map(artwork => artwork.as_of(ahead.cutoff))
        and (any artworks_file.parse returned parsed { ahead.artworks == parsed.artworks })
        and any Plan.new returned made { identical(ahead.plan, made) }
    } else {
      options.plan is none
    }
  }

  // The plan has all the rows of its file, and goes by the user's zone.
  claim before Plan.new(given, used_zone) {
    identical(some(used_zone), options.museum_zone())
      and any plan_file.parse returned parsed { given == parsed }
  }

  // Dates and clock times are read in the zone that the user named, and in no other.
  claim before artworks_file.parse(_, used_zone) { identical(used_zone, options.museum_zone()) }
  claim before ReadingLog.add_file(_, _, used_zone) { identical(used_zone, options.museum_zone()) }

  museum_zone = options.museum_zone()
  Catalog { artworks, sensor_names } =
    take load(options.artworks, text => artworks_file.parse(text, museum_zone))
  var so_far = artworks, cutoff: Instant? = none, heading = ""
  if options.as_of is some(when) {
    end = instants.parse_date_or_timestamp(when, :end, museum_zone)
      else panic("the options were checked")
    so_far = artworks.map(artwork => artwork.as_of(end))
    cutoff = end
    heading = "As of {when}: later display time isn't counted.\n"
  }

  var log = ReadingLog.new(sensor_names)
  for file in options.readings { load(file, text => log.add_file(text, museum_zone)) }

  var outlook: Outlook? = none
  if options.plan is some(file) {
    rows = load(file, text => plan_file.parse(text, artworks))
    (some(end), some(museum)) = (cutoff, museum_zone) else panic("the options were checked")
    outlook = Outlook { artworks, cutoff: end, plan: Plan.new(rows, museum) }
  }

  unit: report.Unit = if options.exact { :millilux_seconds } else { :lux_hours }
  outcome = judge(so_far, log.into_sensors(), options.max_age.seconds(), unit, outlook)
  Outcome { ..outcome, text: heading + outcome.text }
}

spec fn counted(artworks: [Artwork], options: Options) -> List<Artwork> {
  when = options.as_of else return artworks
  cutoff = instants.parse_date_or_timestamp(when, :end, options.museum_zone()) else return artworks
  artworks.map(artwork => artwork.as_of(cutoff))
}

// The outcome depends on nothing but these arguments, so the same readings give the same report.
fn judge(
  artworks: [Artwork],
  sensors: Sensors,
  max_age: MaxAge,
  unit: report.Unit,
  outlook: Outlook?,
) -> Outcome uses nothing {
  proved require if outlook is some(ahead) { ahead.artworks.size == artworks.size }

  // A plan never changes what's been charged.
  claim before report.render(shown, _) {
    shown == artworks.map(artwork => artwork.assess(sensors, max_age))
  }

  // No sensor's readings go unnoticed: an artwork names it, or a warning does.
  claim before report.render_warnings(shown) {
    every sensor, _ in sensors {
      warnings.is_used(sensor, artworks)
        or shown.has("Sensor {sensor} has readings, but no artwork uses it")
    }
  }

  claim result.is_any_over_budget
    == any artwork in artworks { artwork.charge(sensors, max_age) > artwork.budget }

  claim result.ends_any_over_budget
    == (outlook is some(ahead) and any index in 0..artworks.size {
      to_come =
        forecast.light_between(ahead.artworks[index], ahead.plan, ahead.cutoff, last_instant)
      artworks[index].charge(sensors, max_age) + to_come > artworks[index].budget
    })

  assessments = artworks.map(artwork => artwork.assess(sensors, max_age))
  var problems = artworks.flat_map(artwork => warnings.find(artwork, sensors, max_age))
  var text = report.render(assessments, unit), forecasts = List<Forecast>()
  if outlook is some(ahead) {
    for index, artwork in ahead.artworks {
      invariant forecasts.size == index and every done in 0..index {
        to_come =
          forecast.light_between(ahead.artworks[done], ahead.plan, ahead.cutoff, last_instant)
        forecasts[done].remaining_at_end == assessments[done].remaining() - to_come
      }

      forecasts.push(Forecast.of(artwork, assessments[index].remaining(), ahead.cutoff, ahead.plan))
    }

    text.add(report.render_forecasts(forecasts, ahead.plan.museum, unit))
    problems += plan_warnings.find(ahead.artworks, ahead.cutoff, ahead.plan, sensors, max_age, unit)
  }

  problems += warnings.find_unused(artworks, sensors)
  Outcome {
    text: text + report.render_warnings(problems),
    is_any_over_budget: assessments.any(assessment => assessment.is_over_budget()),
    ends_any_over_budget: forecasts.any(piece => piece.ends_over_budget()),
  }
}

fn main() -> u8 {
  claim if run failed _ { result == 2 and io.write_stdout never called }
  claim every run returned outcome {
    result
      == if not io.write_stdout returned _ {
        3
      } else if outcome.is_any_over_budget {
        1
      } else if outcome.ends_any_over_budget {
        4
      } else {
        0
      }
  }

  options = cli.read<Options>("lightbudget", reject_repeats: true) catch e { return cli.report(e) }
  outcome = run(options) catch e {
    return io.report(2, "lightbudget: {system.unquoted_line(e.message)}")
  }

  io.write_stdout(outcome.text) catch e {
    return io.report(3, "lightbudget: the report is incomplete: {e}")
  }

  if outcome.is_any_over_budget { 1 } else if outcome.ends_any_over_budget { 4 } else { 0 }
}
