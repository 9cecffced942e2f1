// lightbudget ARTWORKS READINGS... --max-age TIME
//
// Reads the files, and prints the report. No other module uses a port.
import cli
import io
import system
import ./artworks_file { Catalog }
import ./options { Options, Request, tool_name }
import ./plan { Plan }
import ./plan_file
import ./readings_file { ReadingLog }
import ./report { Report }
import ./sheet
import ./survey { Survey }
import ./units { last_instant }

type BadFile { message: Text }

// Passes a file's text to `parse`, and adds the file's name to any failure.
fn load<T: Owned>(file: cli.File, parse: fn(Str) -> T fails sheet.InvalidInput) -> T {
  text = io.read_text(file.path()) catch e { fail BadFile { message: "{e.unquoted()}" } }
  parse(text) catch e {
    fail BadFile { message: "{file.text()}:{e.line}: {e.message}" }
  }
}

// Reads the artworks, then the readings, and then the plan, and stops at the first mistake.
fn load_survey(request: Request) -> Survey {
  // There's no survey unless every file was understood.
  claim if succeeds {
    artworks_file.parse returned _
      and ReadingLog.add_file.calls.size == request.readings.size
      and not ReadingLog.add_file failed _
      and (request.plan is none or plan_file.parse returned _)
  }

  // It has every piece in the file, with the user's age limit, and is cut off only by --as-of.
  claim if succeeds {
    result.max_age == request.max_age
      and result.cutoff == (if request.as_of is some(end) { end.cutoff } else { last_instant })
      and any artworks_file.parse returned parsed { result.artworks == parsed.artworks }
  }

  // It has a plan just when the user gave one.
  claim if succeeds {
    if result.plan is some(kept) {
      request.plan is not none and any Plan.new returned made { identical(kept, made) }
    } else {
      request.plan is none
    }
  }

  // The plan has all the rows of its file, and goes by the user's zone.
  claim before Plan.new(given, used_zone) {
    request.plan is some(named)
      and identical(used_zone, named.museum)
      and any plan_file.parse returned parsed { given == parsed }
  }

  // Dates and clock times are read in the zone that the user named, and in no other.
  claim before artworks_file.parse(_, used_zone) { identical(used_zone, request.museum_zone) }
  claim before ReadingLog.add_file(_, _, used_zone) { identical(used_zone, request.museum_zone) }

  Catalog { artworks, sensor_names } =
    take load(request.artworks, text => artworks_file.parse(text, request.museum_zone))

  var log = ReadingLog.new(sensor_names)
  for file in request.readings { load(file, text => log.add_file(text, request.museum_zone)) }

  var plan: Plan? = none
  if request.plan is some(given) {
    plan = Plan.new(load(given.file, text => plan_file.parse(text, artworks)), given.museum)
  }

  Survey {
    artworks,
    sensors: log.into_sensors(),
    max_age: request.max_age,
    cutoff: request.cutoff(),
    plan,
  }
}

fn main() -> u8 {
  claim if load_survey failed _ { result == 2 and io.write_stdout never called }

  // Each step is given just what the step before it made.
  claim before load_survey(given) {
    any Request.of returned made { identical(given, made) }
  }

  claim before Survey.judge(judged, _) {
    any load_survey returned loaded { identical(judged, loaded) }
  }

  claim before Report.text(shown, _) {
    any Survey.judge returned made { identical(shown, made) }
  }

  claim after load_survey(_) returned _ { Survey.judge returned _ }
  claim every Survey.judge returned made {
    result
      == if not io.write_stdout returned _ {
        3
      } else if made.is_any_over_budget() {
        1
      } else if made.ends_any_over_budget() {
        4
      } else {
        0
      }
  }

  request = Request.of(cli.read<Options>(tool_name, reject_repeats: true)) catch e {
    return cli.report(e)
  }

  survey = load_survey(request) catch e {
    return io.report(2, "lightbudget: {system.unquoted_line(e.message)}")
  }

  report = survey.judge(request.unit)
  io.write_stdout(report.text(request.as_of?.written)) catch e {
    return io.report(3, "lightbudget: the report is incomplete: {e}")
  }

  if report.is_any_over_budget() { 1 } else if report.ends_any_over_budget() { 4 } else { 0 }
}
