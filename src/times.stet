// Times as parents write and read them.
import ./grounds { Seconds }

table unit_seconds(unit: Str) -> Int? {
  "s" or "sec" or "secs" or "second" or "seconds" => 1
  "m" or "min" or "mins" or "minute" or "minutes" => 60
  "h" or "hour" or "hours" => 3600
  else                     => none
}

const digits = ascii_set("0123456789")
const letters = ascii_set_where(c => c is 'a'..='z')

// Reads a time such as "40s", "1m30s" or "30 minutes". A bare number is refused, since it could
// mean either seconds or minutes.
pub fn parse(text: Str) -> Seconds? {
  lowered = text.lower_ascii()
  var rest: Str = lowered.trim(), total = 0
  loop {
    number_end = rest.skip(0, digits)
    number = try rest[..number_end].to_int()
    rest = rest[number_end..].trim_start()

    unit_end = rest.skip(0, letters)
    total = try total.checked_add(try number.checked_mul(try unit_seconds(rest[..unit_end])))
    rest = rest[unit_end..].trim_start()
    if rest.is_empty() { return Seconds.of(total) }
  }
}

// Minutes and seconds, as on a stopwatch.
pub fn stopwatch(seconds: Int) -> Text { "{seconds / 60}:{(seconds % 60).zero_pad(2)}" }
