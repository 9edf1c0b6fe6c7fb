import time
import zone

// Reads a time in UTC, such as "2026-12-01 09:30:00".
pub fn at(text: Str) -> Moment { time.parse("{text}Z") else panic("a test's time is valid") }

pub fn date(text: Str) -> time.Date { time.Date.parse(text) else panic("a test's date is valid") }

pub fn zone_of(rule: Str) -> zone.Zone {
  zone.parse_posix(rule) else panic("a test's zone is valid")
}
