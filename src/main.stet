// lightbudget ARTWORKS READINGS... --max-age TIME
//
// Reads the files, and prints the report. No other module uses a port.
import cli
import io
import system
import tzdata
import zone { Zone }
import ./artworks_file
import ./budget { Artwork, Sensors }
import ./instants
import ./readings_file { ReadingLog }
import ./report
import ./sheet
import ./units { MaxAge }
import ./warnings

// Totals the light on each artwork against its budget, and charges missing time at the worst case.
// ARTWORKS is a CSV file with the columns artwork,sensor,from,to,budget_lux_hours,worst_case_lux.
// READINGS are CSV files with the columns time,sensor,lux.
// Exits with 0 if every piece is within its budget, 1 if any is over, and 2 for bad input.
data Options {
  artworks: cli.File,
  readings: Files,
  max_age: WholeSeconds,  // how long a reading may hold, such as 90s, 15m or 2h
  zone_name: ZoneName?,   // the museum's time zone, such as Europe/Paris, which plain dates need
  as_of: Cutoff?,         // count display time only up to this time, or to the end of this date
  exact: Bool,            // print millilux-seconds, with no rounding
}
  where zone_name is not none or not (as_of is some(when) and instants.is_date(when)),
    "--as-of is a date, which needs a time zone, so give --zone"

type Files = List<cli.File> where it.size > 0, "needs at least one file"

type WholeSeconds = Duration
  where it >= 1s and it.micros() % 1_000_000 == 0,
    "must be a whole number of seconds, and at least 1s"

type ZoneName = Text
  where tzdata.load(it) is not none,
    "must be a name from the IANA time zone database, such as America/Los_Angeles or UTC"

type Cutoff = Text
  where instants.is_date(it) or instants.parse_timestamp(it) is not none,
    "must be a date, or a time in whole seconds with a zone"

Options is cli.Cli {
  artworks as "ARTWORKS",
  readings as "READINGS",
  max_age as "--max-age TIME",
  zone_name as "--zone NAME",
  as_of as "--as-of WHEN"
}

// This uses the database that's built in, since the machine's has names for its own zone too.
fn Options.museum_zone(self) -> Zone? { tzdata.load(try @zone_name) }

type BadFile { message: Text }

// Passes a file's text to `parse`, and adds the file's name to any failure.
fn load<T: Owned>(file: cli.File, parse: fn(Str) -> T fails sheet.InvalidInput) -> T {
  text = io.read_text(file.path()) catch e { fail BadFile { message: "{e.unquoted()}" } }
  parse(text) catch e {
    fail BadFile { message: "{file.text()}:{e.line}: {e.message}" }
  }
}

data Outcome { text: Text, is_any_over_budget: Bool }

fn run(options: Options) -> Outcome {
  // There's no outcome unless every file was understood.
  claim if succeeds {
    artworks_file.parse returned _
      and ReadingLog.add_file.calls.size == options.readings.size
      and not ReadingLog.add_file failed _
  }

  claim if succeeds {
    any judge returned judged { result.is_any_over_budget == judged.is_any_over_budget }
  }

  // Every piece in the file is judged, with the user's age limit, and cut off only by --as-of.
  claim before judge(judged, _, max_age, _) {
    max_age == options.max_age.seconds()
      and any artworks_file.parse returned parsed { judged == counted(parsed, options) }
  }

  // Dates are read in the zone that the user named, and in no other.
  claim before artworks_file.parse(_, used_zone) { identical(used_zone, options.museum_zone()) }

  museum_zone = options.museum_zone()
  var artworks = load(options.artworks, text => artworks_file.parse(text, museum_zone))
  var heading = ""
  if options.as_of is some(when) {
    cutoff = instants.parse_date_or_timestamp(when, :end, museum_zone)
      else panic("the options were checked")
    artworks = artworks.map(artwork => artwork.as_of(cutoff))
    heading = "As of {when}: later display time isn't counted.\n"
  }

  var log = ReadingLog.new()
  for file in options.readings { load(file, text => log.add_file(text)) }

  unit: report.Unit = if options.exact { :millilux_seconds } else { :lux_hours }
  outcome = judge(artworks, log.into_sensors(), options.max_age.seconds(), unit)
  Outcome { ..outcome, text: heading + outcome.text }
}

spec fn counted(artworks: [Artwork], options: Options) -> List<Artwork> {
  when = options.as_of else return artworks
  cutoff = instants.parse_date_or_timestamp(when, :end, options.museum_zone()) else return artworks
  artworks.map(artwork => artwork.as_of(cutoff))
}

// The outcome depends on nothing but these arguments, so the same readings give the same report.
fn judge(artworks: [Artwork], sensors: Sensors, max_age: MaxAge, unit: report.Unit) -> Outcome
    uses nothing {
  claim result.is_any_over_budget
    == any artwork in artworks { artwork.charge(sensors, max_age) > artwork.budget }

  assessments = artworks.map(artwork => artwork.assess(sensors, max_age))
  problems = artworks.flat_map(artwork => warnings.find(artwork, sensors, max_age))
  Outcome {
    text: report.render(assessments, unit) + report.render_warnings(problems),
    is_any_over_budget: assessments.any(assessment => assessment.is_over_budget()),
  }
}

fn main() -> u8 {
  claim if run failed _ { result == 2 and io.write_stdout never called }
  claim every run returned outcome {
    result
      == if not io.write_stdout returned _ { 3 } else if outcome.is_any_over_budget { 1 } else { 0 }
  }

  options = cli.read<Options>("lightbudget", reject_repeats: true) catch e { return cli.report(e) }
  outcome = run(options) catch e {
    return io.report(2, "lightbudget: {system.unquoted_line(e.message)}")
  }

  io.write_stdout(outcome.text) catch e {
    return io.report(3, "lightbudget: the report is incomplete: {e}")
  }

  if outcome.is_any_over_budget { 1 } else { 0 }
}
