// The Go side of go_time.stet. stet adds its types and a main function to this package.
package main

import (
	"fmt"
	"regexp"
	"time"
)

// One number and its unit, such as the "30s" in "1m30s".
var durationPart = regexp.MustCompile(`[0-9.]+[^0-9.]+`)

// Returns nanoseconds, which may be negative.
func ParseDuration(text string) (Int, error) {
	duration, err := time.ParseDuration(text)
	if err != nil {
		return 0, err
	}

	// time.ParseDuration adds up the parts in a uint64, where two parts of 2^63 ns wrap around
	// to zero with no error. On its own, such a part is refused.
	for _, part := range durationPart.FindAllString(text, -1) {
		if _, err := time.ParseDuration(part); err != nil {
			return 0, fmt.Errorf("time: invalid duration %q", text)
		}
	}

	return Int(duration.Nanoseconds()), nil
}
