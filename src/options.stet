// The command line, and what it asks for.
import cli
import tzdata
import zone { Zone }
import ./instants
import ./report { Unit }
import ./units { Instant, MaxAge, last_instant }

pub const tool_name: Literal = "lightbudget"

// Totals the light on each artwork against its budget, and charges missing time at the worst case.
// ARTWORKS is a CSV file with the columns artwork,sensor,from,to,budget_lux_hours,worst_case_lux.
// READINGS are CSV files with the columns time,sensor,lux.
// The plan is a CSV file with the columns sensor,days,from,to,lux.
// Exits with 1 if any piece is over budget, else with 4 if the plan will put one over, else with 0.
// Exits with 2 for bad input.
pub data Options {
  artworks: cli.File,
  readings: Files,
  max_age: WholeSeconds,  // how long a reading may hold, such as 90s, 15m or 2h
  zone_name: ZoneName?,   // the museum's time zone, such as Europe/Paris, for dates and clock times
  as_of: Cutoff?,         // count display time only up to this time, or to the end of this date
  plan: cli.File?,        // forecast the rest from this lighting plan, given --as-of and --zone
  exact: Bool,            // print millilux-seconds, with no rounding
}

type Files = List<cli.File> where it.size > 0, "needs at least one file"

type WholeSeconds = Duration
  where it >= 1s and it.micros() % 1_000_000 == 0,
    "must be a whole number of seconds, and at least 1s"

type ZoneName = Text
  where tzdata.load(it) is not none,
    "must be a name from the IANA time zone database, such as America/Los_Angeles or UTC"

type Cutoff = Text
  where instants.is_date(it) or instants.parse_timestamp(it) is not none,
    "must be a date, or a time in whole seconds with a zone"

Options is cli.Cli {
  artworks as "ARTWORKS",
  readings as "READINGS",
  max_age as "--max-age TIME",
  zone_name as "--zone NAME",
  as_of as "--as-of WHEN",
  plan as "--plan FILE"
}

// This uses the database that's built in, since the machine's has names for its own zone too.
fn Options.museum_zone(self) -> Zone? { tzdata.load(try @zone_name) }

// The options, once they've been checked against each other.
pub data Request {
  artworks: cli.File,
  readings: List<cli.File>,
  max_age: MaxAge,
  museum_zone: Zone?,
  as_of: AsOf?,
  plan: PlanFile?,
  unit: Unit,
}

// Display time is counted up to `cutoff`, which the user gave as `written`.
pub data AsOf { written: Text, cutoff: Instant }

pub data PlanFile { file: cli.File, museum: Zone }

pub fn Request.of(options: Options) -> Request {
  claim if succeeds {
    result.readings.size == options.readings.size
      and result.max_age == options.max_age.seconds()
      and identical(result.museum_zone, options.museum_zone())
  }

  // Only --as-of ends the count, and a date ends it in the zone that the user named.
  claim if succeeds {
    if options.as_of is some(when) {
      result.as_of is some(end)
        and instants.parse_date_or_timestamp(when, :end, options.museum_zone()) == end.cutoff
    } else {
      result.as_of is none
    }
  }

  // A plan that's given is used. It has an --as-of to start from, and goes by the same zone.
  claim if succeeds {
    if result.plan is some(given) {
      options.plan is not none
        and result.as_of is not none
        and identical(some(given.museum), options.museum_zone())
    } else {
      options.plan is none
    }
  }

  museum_zone = options.museum_zone()
  plan = options.plan_file(museum_zone)
  as_of = options.end_of_count(museum_zone)
  Request {
    artworks: options.artworks,
    readings: options.readings,
    max_age: options.max_age.seconds(),
    museum_zone,
    as_of,
    plan,
    unit: if options.exact { :millilux_seconds } else { :lux_hours },
  }
}

// Without --as-of, the count runs past the end of any display.
pub fn Request.cutoff(self) -> Instant { @as_of?.cutoff else last_instant }

fn Options.plan_file(self, museum_zone: Zone?) -> PlanFile? {
  file = try @plan
  match (@as_of, museum_zone) {
    (some(_), some(museum)) => PlanFile { file, museum }
    (some(_), none) => fail cli.invalid(tool_name, "--plan needs --zone")
    (none, some(_)) => fail cli.invalid(tool_name, "--plan needs --as-of")
    (none, none) => fail cli.invalid(tool_name, "--plan needs --as-of and --zone")
  }
}

fn Options.end_of_count(self, museum_zone: Zone?) -> AsOf? {
  written = try @as_of

  // A Cutoff is a date or a timestamp, so only the zone can be missing.
  cutoff = instants.parse_date_or_timestamp(written, :end, museum_zone)
    else fail cli.invalid(tool_name, "--as-of is a date, which needs a time zone, so give --zone")
  AsOf { written, cutoff }
}
