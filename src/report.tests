import ./budget { Exposure }

// This has a budget of one lux-hour.
fn piece(name: Str, measured: i128, assumed: i128 = 0, missing_seconds: Int = 0) -> Assessment {
  Assessment { name, budget: 3_600_000, exposure: Exposure { measured, assumed, missing_seconds } }
}

fn close_calls() -> List<Assessment> {
  [piece("Under", 3_599_999), piece("Spent", 3_600_000), piece("Over", 3_600_000, 1, 1)]
}

test "rounding never flatters a piece, or changes its verdict" {
  expect render(close_calls(), :lux_hours) == """
    Light exposure in lux-hours

    Artwork  Budget  Measured  Assumed  Remaining  Missing time  Status
    Under     1.000     1.000    0.000      0.000          none  ok
    Spent     1.000     1.000    0.000      0.000          none  ok
    Over      1.000     1.000    0.001     -0.001            1s  OVER

    Over budget: 1 of 3

    """
}

test "millilux-seconds are exact" {
  expect render(close_calls(), :millilux_seconds) == """
    Light exposure in millilux-seconds

    Artwork     Budget   Measured  Assumed  Remaining  Missing time  Status
    Under    3,600,000  3,599,999        0          1          none  ok
    Spent    3,600,000  3,600,000        0          0          none  ok
    Over     3,600,000  3,600,000        1         -1            1s  OVER

    Over budget: 1 of 3

    """
}

test "rounding never flatters a forecast" {
  forecasts = [
    Forecast { name: "Spent", to_come: 3_600_000, remaining_at_end: 0, take_down: :no_need },
    Forecast { name: "Under", to_come: 1, remaining_at_end: 3599, take_down: :no_need },
    Forecast { name: "Soon", to_come: 3601, remaining_at_end: -1, take_down: :by(61) },
    Forecast { name: "Over", to_come: 0, remaining_at_end: -3601, take_down: :already_over },
  ]
  expect render_forecasts(forecasts, Zone.new_utc(), :lux_hours) == """

    Forecast

    Artwork  To come  Remaining at end  Take down by
    Spent      1.000             0.000  no need
    Under      0.001             0.000  no need
    Soon       0.002            -0.001  1970-01-01T00:01:01Z
    Over       0.000            -0.002  already over

    Over budget by the end: 2 of 4

    """
}

test "a name can't forge a row or control the terminal" {
  text = render([piece("Print\n\u{1b}[2K", 0)], :lux_hours)
  expect text.contains("Print\u{fffd}\u{fffd}[2K")
  expect render_warnings(["Print\n\u{1b}[2K"]) == "\nWarnings\n- Print\u{fffd}\u{fffd}[2K\n"
}

expect render_warnings([]) == ""
expect format_steps(-1_234_567_089, :lux_hours) == "-1,234,567.089"
expect format_steps(-123_456, :millilux_seconds) == "-123,456"
expect format_seconds(2 * 86_400 + 301) == "2d 5m 1s"
expect format_seconds(3600) == "1h"
