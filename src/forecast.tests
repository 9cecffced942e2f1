import zone { Zone }
import ./budget { shown }
import ./day_plan { Hours }
import ./plan { Lighting }

// The hall is planned at 5 from second 10 to 20, and dark from then to 30. Nothing else is planned.
fn foresee(displays: [Display], remaining: MilliluxSeconds, cutoff: Instant = 0) -> Forecast {
  var artwork = Artwork.new("Print", 0)
  for display in displays { artwork.add_display(display) }
  lit = Lighting {
    sensor: "hall",
    days: :date(0),
    hours: Hours { from: 10, until: 20 },
    brightness: 5,
  }

  dark = Lighting { ..lit, hours: Hours { from: 20, until: 30 }, brightness: 0 }
  Forecast.of(artwork, remaining, cutoff, Plan.new([lit, dark], Zone.new_utc()))
}

test "a second costs the plan's light, or else its own display's worst case" {
  displays = [shown("hall", 8, 33), shown("attic", 40, 42, worst_case: 7)]
  expect foresee(displays, 1000) == Forecast {
    name: "Print",
    to_come: 500 + 50 + 14,
    remaining_at_end: 436,
    take_down: :no_need,
  }
}

test "a planned light above the worst case is forecast in full" {
  expect foresee([shown("hall", 10, 20, worst_case: 1)], 0).to_come == 50
}

test "only the seconds from the cutoff on are to come" {
  (cutoff, to_come) = each((9, 50), (10, 50), (11, 45), (19, 5), (20, 0), (99, 0))
  expect foresee([shown("hall", 10, 20)], 0, cutoff).to_come == to_come
}

test "a piece comes down at the start of the first second that it can't afford" {
  (remaining, take_down) = each(
    (-1, TakeDown.already_over),
    (0, TakeDown.by(10)),
    (4, TakeDown.by(10)),
    (5, TakeDown.by(11)),
    (49, TakeDown.by(19)),
    (50, TakeDown.by(30)),  // A piece that has used just its budget can stay up in the dark.
    (149, TakeDown.by(30)),
    (150, TakeDown.no_need),
  )
  forecast = foresee([shown("hall", 10, 31)], remaining)
  expect forecast.take_down == take_down
  expect forecast.ends_over_budget() == (take_down != :no_need)
}

test "displays are taken in order of time" {
  displays = [shown("attic", 50, 60), shown("hall", 10, 20)]
  expect foresee(displays, 49).take_down == :by(19)
  expect foresee(displays, 50).take_down == :by(50)
}

test "a piece with nothing to come is over by the end only if it's over now" {
  expect foresee([shown("hall", 10, 20)], -1, cutoff: 20).take_down == :already_over
  expect foresee([shown("hall", 10, 20)], 0, cutoff: 20).take_down == :no_need
}
