// What the warnings' claims mean.
part of warnings

pub spec fn is_used(sensor: Str, artworks: [Artwork]) -> Bool {
  any artwork in artworks {
    any display in artwork.displays { display.sensor == sensor }
  }
}

spec fn disagree_at(readings: [Reading], at: Int) -> Bool {
  any a in readings {
    any b in readings { a.at == at and b.at == at and a.brightness != b.brightness }
  }
}

spec fn is_too_bright(
  reading: Reading,
  readings: [Reading],
  display: Display,
  max_age: Int,
) -> Bool {
  bears_on(readings, reading.at, display.period, max_age)
    and reading.brightness > display.worst_case
}
