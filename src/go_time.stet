// Go's time package. go_time.go answers the port.
import glue

pub port GoTime {
  // Returns nanoseconds, which may be negative.
  parse_duration(text: Str) readonly -> Int fails glue.LibraryError
}
