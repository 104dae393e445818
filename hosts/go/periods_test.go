package periods

import (
	"bytes"
	"errors"
	"fmt"
	"math/rand/v2"
	"os"
	"runtime"
	"slices"
	"strings"
	"sync"
	"testing"
	"time"
	_ "time/tzdata"
)

var friday = Date{2027, time.January, 8}

func must[T any](value T, err error) T {
	if err != nil {
		panic(err)
	}
	return value
}

func sample(name string) *Market {
	return must(NewMarket(must(os.ReadFile("../../calendars/" + name + ".json"))))
}

// hoursWhere steps through real hours by Go's own calendar, and shares nothing with the library.
func hoursWhere(start, end time.Time, keep func(time.Time) bool) []time.Time {
	var hours []time.Time
	for t := start; t.Before(end); t = t.Add(time.Hour) {
		if keep(t) {
			hours = append(hours, t)
		}
	}
	return hours
}

func expectHours(t *testing.T, what string, got, want []time.Time) {
	t.Helper()
	if !slices.EqualFunc(got, want, time.Time.Equal) {
		t.Errorf("%s: got %d hours, which aren't the %d expected", what, len(got), len(want))
	}
}

func TestPeakExFebruary(t *testing.T) {
	start := time.Date(2027, 1, 1, 0, 0, 0, 0, must(time.LoadLocation("Europe/Berlin")))
	want := hoursWhere(start, start.AddDate(0, 3, 0), func(h time.Time) bool {
		isWeekend := h.Weekday() == time.Saturday || h.Weekday() == time.Sunday
		return h.Month() != time.February && !isWeekend && 8 <= h.Hour() && h.Hour() < 20
	})
	expectHours(t, "Q1", must(sample("german-power").Resolve(friday, "Q1 peak ex Feb")), want)
}

func TestEveryDayAgreesWithGoAcrossClockChanges(t *testing.T) {
	zones := []string{"Europe/London", "America/New_York", "America/Santiago", "Australia/Adelaide", "Asia/Tokyo"}
	for _, name := range zones {
		for _, dayStart := range []int{-1, 0, 2, 6} {
			market := must(NewMarket(fmt.Appendf(nil,
				`{"time_zone": %q, "first_day": "2024-01-01", "last_day": "2024-12-31", "day_start": %d}`,
				name, dayStart)))

			byDay := map[string][]time.Time{}
			start := time.Date(2023, 12, 30, 0, 0, 0, 0, must(time.LoadLocation(name)))
			for h := start; h.Before(start.AddDate(1, 0, 5)); h = h.Add(time.Hour) {
				shifted := time.Date(h.Year(), h.Month(), h.Day(), h.Hour()-dayStart, 0, 0, 0, time.UTC)
				day := shifted.Format(time.DateOnly)
				byDay[day] = append(byDay[day], h)
			}

			for day, want := range byDay {
				if day[:4] != "2024" {
					continue
				}
				what := fmt.Sprint(name, " ", dayStart, " ", day)
				expectHours(t, what, must(market.Resolve(friday, day)), want)
				if got := must(market.DeliveryDay(want[0])); got.String() != day {
					t.Errorf("%s: its first hour is in %v", what, got)
				}
			}
		}
	}
}

func TestNoHours(t *testing.T) {
	market := sample("german-power")
	expectHours(t, "skipped", must(market.Resolve(friday, "28 Mar 02:00")), nil)
	if products := must(market.Describe(nil)); len(products) != 0 {
		t.Errorf("got %v", products)
	}
}

// Scattered hours are the most work to describe, and give the longest request to read back.
func TestThirtyYearsOfScatteredHours(t *testing.T) {
	calendar := bytes.Replace(must(os.ReadFile("../../calendars/german-power.json")),
		[]byte("2028-12-31"), []byte("2055-12-31"), 1)
	market := must(NewMarket(calendar))
	random := rand.New(rand.NewPCG(1, 2))
	given := slices.DeleteFunc(must(market.Resolve(friday, "2026-2055")), func(time.Time) bool {
		return random.IntN(2) == 0
	})

	var names []string
	var covered []time.Time
	for _, product := range must(market.Describe(given)) {
		names = append(names, product.Name)
		covered = append(covered, product.Hours...)
	}
	slices.SortFunc(covered, time.Time.Compare)
	expectHours(t, "covered", covered, given)
	expectHours(t, "read back", must(market.Resolve(friday, strings.Join(names, " + "))), given)

	names, covered = nil, nil
	for _, spell := range must(market.Spells(given)) {
		names = append(names, spell.Name)
		covered = append(covered, spell.Hours...)
	}
	expectHours(t, "spells", covered, given)
	expectHours(t, "spells read back", must(market.Resolve(friday, strings.Join(names, " + "))), given)
}

func TestErrors(t *testing.T) {
	market := sample("german-power")
	second := func(_ any, err error) error { return err }
	for i, c := range []struct{ got, want error }{
		{second(NewMarket(nil)), ErrInvalidCalendar},
		{second(NewMarket([]byte("\xff"))), ErrInvalidCalendar},
		{second(market.Resolve(friday, "")), ErrInvalidRequest},
		{second(market.Resolve(friday, "Q1 \xff")), ErrInvalidRequest},
		{second(market.Resolve(Date{2027, 2, 30}, "Q1")), ErrInvalidRequest},
		{second(market.Resolve(friday, "Cal-40")), ErrOutsideCalendar},
		{second(market.Describe([]time.Time{time.Date(2027, 1, 1, 0, 30, 0, 0, time.UTC)})), ErrInvalidHour},
		{second(market.Describe([]time.Time{time.Date(2027, 1, 1, 0, 0, 0, 1, time.UTC)})), ErrInvalidHour},
		{second(market.Describe([]time.Time{{}})), ErrOutsideCalendar},
		{second(market.Spells([]time.Time{time.Date(2027, 1, 1, 0, 0, 0, 1, time.UTC)})), ErrInvalidHour},
		{second(market.Spells([]time.Time{{}})), ErrOutsideCalendar},
		{second(market.DeliveryDay(time.Time{})), ErrOutsideCalendar},
		{second(market.DeliveryDay(time.Unix(1<<60, 0))), ErrOutsideCalendar},
	} {
		if !errors.Is(c.got, c.want) {
			t.Errorf("case %d: got %v, want %v", i, c.got, c.want)
		}
	}
	if _, err := new(Market).Resolve(friday, "Q1"); err == nil {
		t.Error("a market with no calendar resolved a request")
	}
}

func TestGoroutinesShareAMarket(t *testing.T) {
	market := sample("german-power")
	want := must(market.Resolve(friday, "Oct nights"))
	var group sync.WaitGroup
	for range 8 {
		group.Add(1)
		go func() {
			defer group.Done()
			for range 20 {
				expectHours(t, "shared", must(market.Resolve(friday, "Oct nights")), want)
				expectHours(t, "own", must(sample("german-power").Resolve(friday, "Oct nights")), want)
				if products := must(market.Describe(want)); products[0].Name != "Oct-27 night" {
					t.Errorf("got %v", products[0].Name)
				}
				if spells := must(market.Spells(want)); len(spells) != 32 {
					t.Errorf("got %d spells", len(spells))
				}
				runtime.GC()
			}
		}()
	}
	group.Wait()
}
