// lightbudget ARTWORKS READINGS... --max-age TIME
//
// Reads the files, and prints the report. No other module uses a port.
import cli
import io
import system
import ./artworks_file { Catalog }
import ./budget { Artwork, Sensors }
import ./forecast { Forecast }
import ./options { Options, Request, tool_name }
import ./plan { Plan }
import ./plan_file
import ./plan_warnings
import ./readings_file { ReadingLog }
import ./report
import ./sheet
import ./units { Instant, MaxAge, last_instant }
import ./warnings

type BadFile { message: Text }

// Passes a file's text to `parse`, and adds the file's name to any failure.
fn load<T: Owned>(file: cli.File, parse: fn(Str) -> T fails sheet.InvalidInput) -> T {
  text = io.read_text(file.path()) catch e { fail BadFile { message: "{e.unquoted()}" } }
  parse(text) catch e {
    fail BadFile { message: "{file.text()}:{e.line}: {e.message}" }
  }
}

// What a forecast is made from. These artworks still have the display time from `cutoff` on.
data Outlook { artworks: List<Artwork>, cutoff: Instant, plan: Plan }

data Outcome { text: Text, is_any_over_budget: Bool, ends_any_over_budget: Bool }

fn run(request: Request) -> Outcome {
  proved require request.plan is none or request.as_of is not none

  // There's no outcome unless every file was understood.
  claim if succeeds {
    artworks_file.parse returned _
      and ReadingLog.add_file.calls.size == request.readings.size
      and not ReadingLog.add_file failed _
      and (request.plan is none or plan_file.parse returned _)
  }

  claim if succeeds {
    any judge returned judged {
      result.is_any_over_budget == judged.is_any_over_budget
        and result.ends_any_over_budget == judged.ends_any_over_budget
    }
  }

  // Every piece in the file is judged, with the user's age limit, and cut off only by --as-of.
  claim before judge(judged, _, max_age, _, _) {
    max_age == request.max_age
      and any artworks_file.parse returned parsed { judged == counted(parsed.artworks, request) }
  }

  // With a plan, every piece is forecast from just where its count ended.
  claim before judge(judged, _, _, _, given) {
    if given is some(ahead) {
      request.plan is not none
        and judged == ahead.artworks.map(artwork => artwork.as_of(ahead.cutoff))
        and (any artworks_file.parse returned parsed { ahead.artworks == parsed.artworks })
        and any Plan.new returned made { identical(ahead.plan, made) }
    } else {
      request.plan is none
    }
  }

  // The plan has all the rows of its file, and goes by the user's zone.
  claim before Plan.new(given, used_zone) {
    request.plan is some(named)
      and identical(used_zone, named.museum)
      and any plan_file.parse returned parsed { given == parsed }
  }

  // Dates and clock times are read in the zone that the user named, and in no other.
  claim before artworks_file.parse(_, used_zone) { identical(used_zone, request.museum_zone) }
  claim before ReadingLog.add_file(_, _, used_zone) { identical(used_zone, request.museum_zone) }

  museum_zone = request.museum_zone
  Catalog { artworks, sensor_names } =
    take load(request.artworks, text => artworks_file.parse(text, museum_zone))
  so_far = if request.as_of is some(end) {
    artworks.map(artwork => artwork.as_of(end.cutoff))
  } else {
    artworks
  }

  var log = ReadingLog.new(sensor_names)
  for file in request.readings { load(file, text => log.add_file(text, museum_zone)) }

  var outlook: Outlook? = none
  if request.plan is some(given) and request.as_of is some(end) {
    rows = load(given.file, text => plan_file.parse(text, artworks))
    outlook = Outlook { artworks, cutoff: end.cutoff, plan: Plan.new(rows, given.museum) }
  }

  outcome = judge(so_far, log.into_sensors(), request.max_age, request.unit, outlook)
  Outcome { ..outcome, text: report.render_cutoff(request.as_of?.written) + outcome.text }
}

spec fn counted(artworks: [Artwork], request: Request) -> List<Artwork> {
  end = request.as_of else return artworks
  artworks.map(artwork => artwork.as_of(end.cutoff))
}

// The outcome depends on nothing but these arguments, so the same readings give the same report.
fn judge(
  artworks: [Artwork],
  sensors: Sensors,
  max_age: MaxAge,
  unit: report.Unit,
  outlook: Outlook?,
) -> Outcome uses nothing {
  proved require if outlook is some(ahead) { ahead.artworks.size == artworks.size }

  // A plan never changes what's been charged.
  claim before report.render(shown, _) {
    shown == artworks.map(artwork => artwork.assess(sensors, max_age))
  }

  // No sensor's readings go unnoticed: an artwork names it, or a warning does.
  claim before report.render_warnings(shown) {
    every sensor, _ in sensors {
      warnings.is_used(sensor, artworks)
        or shown.has("Sensor {sensor} has readings, but no artwork uses it")
    }
  }

  claim result.is_any_over_budget
    == any artwork in artworks { artwork.charge(sensors, max_age) > artwork.budget }

  claim result.ends_any_over_budget
    == (outlook is some(ahead) and any index in 0..artworks.size {
      to_come =
        forecast.light_between(ahead.artworks[index], ahead.plan, ahead.cutoff, last_instant)
      artworks[index].charge(sensors, max_age) + to_come > artworks[index].budget
    })

  assessments = artworks.map(artwork => artwork.assess(sensors, max_age))
  var problems = artworks.flat_map(artwork => warnings.find(artwork, sensors, max_age))
  var text = report.render(assessments, unit), forecasts = List<Forecast>()
  if outlook is some(ahead) {
    for index, artwork in ahead.artworks {
      invariant forecasts.size == index and every done in 0..index {
        to_come =
          forecast.light_between(ahead.artworks[done], ahead.plan, ahead.cutoff, last_instant)
        forecasts[done].remaining_at_end == assessments[done].remaining() - to_come
      }

      forecasts.push(Forecast.of(artwork, assessments[index].remaining(), ahead.cutoff, ahead.plan))
    }

    text.add(report.render_forecasts(forecasts, ahead.plan.museum, unit))
    problems += plan_warnings.find(ahead.artworks, ahead.cutoff, ahead.plan, sensors, max_age, unit)
  }

  problems += warnings.find_unused(artworks, sensors)
  Outcome {
    text: text + report.render_warnings(problems),
    is_any_over_budget: assessments.any(assessment => assessment.is_over_budget()),
    ends_any_over_budget: forecasts.any(piece => piece.ends_over_budget()),
  }
}

fn main() -> u8 {
  claim if run failed _ { result == 2 and io.write_stdout never called }
  claim every run returned outcome {
    result
      == if not io.write_stdout returned _ {
        3
      } else if outcome.is_any_over_budget {
        1
      } else if outcome.ends_any_over_budget {
        4
      } else {
        0
      }
  }

  request = Request.of(cli.read<Options>(tool_name, reject_repeats: true)) catch e {
    return cli.report(e)
  }

  outcome = run(request) catch e {
    return io.report(2, "lightbudget: {system.unquoted_line(e.message)}")
  }

  io.write_stdout(outcome.text) catch e {
    return io.report(3, "lightbudget: the report is incomplete: {e}")
  }

  if outcome.is_any_over_budget { 1 } else if outcome.ends_any_over_budget { 4 } else { 0 }
}
