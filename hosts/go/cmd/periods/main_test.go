package main

import (
	"errors"
	"strings"
	"testing"

	"power/periods"
)

func output(input string, args ...string) (string, error) {
	var out strings.Builder
	start := []string{"-on", "2027-01-08", "../../../../calendars/german-power.json"}
	err := run(append(start, args...), strings.NewReader(input), &out)
	return out.String(), err
}

func TestCommands(t *testing.T) {
	for _, c := range []struct{ input, args, want string }{
		{"", "products Q1 peak ex Feb", "Jan-27 peak (252 h)\nMar-27 peak (276 h)\n"},
		{"", "products next weekend nights", "WE01-27 night (16 h)\n"},
		{"", "hours 31 Oct 02:00", "2027-10-31T00:00:00Z\n2027-10-31T01:00:00Z\n"},
		{"2027-10-31T02:00:00+01:00\n", "describe", "31-Oct-27 02:00B (1 h)\n"},
		{"", "spells next weekend nights", "09-Jan-27 00:00 to 09-Jan-27 06:00 (6 h)\n" +
			"09-Jan-27 22:00 to 10-Jan-27 06:00 (8 h)\n10-Jan-27 22:00 to 11-Jan-27 00:00 (2 h)\n"},
		{"2027-01-08T18:00:00Z\n2027-01-08T17:00:00Z\n2027-01-08T18:00:00Z\n", "spells",
			"08-Jan-27 18:00 to 08-Jan-27 20:00 (2 h)\n"},
		{"", "spells", ""},
	} {
		if got, err := output(c.input, strings.Fields(c.args)...); got != c.want || err != nil {
			t.Errorf("%s: got %q and %v, want %q", c.args, got, err, c.want)
		}
	}
}

func TestMistakes(t *testing.T) {
	for _, c := range []struct {
		input, args string
		want        error
	}{
		{"", "", errUsage},
		{"", "describe Q1", errUsage},
		{"", "hours Q1 peek", periods.ErrInvalidRequest},
		{"2027-01-08T12:30:00Z", "describe", periods.ErrInvalidHour},
		{"2027-01-08T17:30:00Z", "spells", periods.ErrInvalidHour},
	} {
		if got, err := output(c.input, strings.Fields(c.args)...); got != "" || !errors.Is(err, c.want) {
			t.Errorf("%s: got %q and %v, want %v", c.args, got, err, c.want)
		}
	}
}
