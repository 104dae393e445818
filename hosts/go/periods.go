// Package periods turns traders' shorthand for delivery periods into exact hours, and writes sets
// of hours back as named products or unbroken spells. An hour is given by the time at which it
// begins.
//
// This file only carries values to and from the library, which has all of the rules.
package periods

// #cgo LDFLAGS: ${SRCDIR}/lib/libperiods.a
// #include <stdlib.h>
// #include "lib/periods.h"
import "C"

import (
	_ "embed"
	"errors"
	"fmt"
	"runtime"
	"time"
	"unicode/utf8"
	"unsafe"
)

// Go's cache ignores an archive in LDFLAGS, so this makes it notice a new build of the library.
//
//go:embed lib/libperiods.a
var _ string

// Test for these with errors.Is. An error's text says what to put right.
var (
	ErrInvalidCalendar = errors.New("invalid calendar")
	ErrInvalidRequest  = errors.New("invalid request")
	ErrInvalidHour     = errors.New("invalid hour")
	ErrOutsideCalendar = errors.New("outside the calendar")
)

var problemKinds = map[C.periods_ProblemKind]error{
	C.periods_ProblemKind_invalid_calendar: ErrInvalidCalendar,
	C.periods_ProblemKind_invalid_request:  ErrInvalidRequest,
	C.periods_ProblemKind_invalid_hour:     ErrInvalidHour,
	C.periods_ProblemKind_outside_calendar: ErrOutsideCalendar,
}

// A Date is a delivery day.
type Date struct {
	Year  int
	Month time.Month
	Day   int
}

func (d Date) String() string { return fmt.Sprintf("%04d-%02d-%02d", d.Year, d.Month, d.Day) }

// A Product is a name such as "Q1-27 peak", and the hours that Resolve gives for it on any date.
type Product struct {
	Name  string
	Hours []time.Time
}

// A Spell is a name such as "08-Jan-27 18:00 to 11-Jan-27 06:00", and the unbroken run of hours that
// Resolve gives for it on any date.
type Spell struct {
	Name  string
	Hours []time.Time
}

// A Market is a market's calendar, made by NewMarket. It never changes, so any number of goroutines
// may use it at once, and it's freed when it's no longer reachable.
type Market struct {
	*opened
}

// opened is behind a pointer so that a copy of a Market keeps it alive too.
type opened struct {
	handle *C.periods_Market
}

// NewMarket reads a market's calendar, which is JSON.
func NewMarket(calendar []byte) (*Market, error) {
	if !utf8.Valid(calendar) {
		return nil, fmt.Errorf("%w: it isn't UTF-8", ErrInvalidCalendar)
	}

	// The market lives in this heap, so the heap is kept for as long as the market is.
	heap := newHeap()
	var result C.periods_MarketOrProblem
	err := call(func() C.periods_TryStatus {
		return C.periods_try_open_market(heap, lend(string(calendar)), &result)
	})
	if err == nil && result.kind != C.periods_MarketOrProblem_ok {
		err = problem(unsafe.Pointer(&result.anon0))
	}
	if err != nil {
		freeHeap(heap)
		return nil, err
	}

	handle := *(*C.periods_Market)(unsafe.Pointer(&result.anon0))
	market := &Market{&opened{&handle}}
	runtime.AddCleanup(market.opened, freeHeap, heap)
	return market, nil
}

// Resolve returns the hours that a request such as "Q1 peak ex Feb" names, in order and in UTC.
// The reference date is the delivery day that counts as today.
func (m *Market) Resolve(reference Date, request string) ([]time.Time, error) {
	if _, err := time.Parse(time.DateOnly, reference.String()); err != nil {
		return nil, fmt.Errorf("%w: the reference date %v doesn't exist", ErrInvalidRequest, reference)
	}
	if !utf8.ValidString(request) {
		return nil, fmt.Errorf("%w: it isn't UTF-8", ErrInvalidRequest)
	}

	heap := newHeap()
	defer freeHeap(heap)
	date := C.periods_Date{
		year:  C.int64_t(reference.Year),
		month: C.int64_t(reference.Month),
		day:   C.int64_t(reference.Day),
	}
	var result C.periods_MomentListOrProblem
	if err := m.call(func() C.periods_TryStatus {
		return C.periods_try_resolve(heap, m.handle, &date, lend(request), &result)
	}); err != nil {
		return nil, err
	}
	if result.kind != C.periods_MomentListOrProblem_ok {
		return nil, problem(unsafe.Pointer(&result.anon0))
	}
	return times(*(*C.periods_MomentList)(unsafe.Pointer(&result.anon0))), nil
}

// Describe returns products that cover exactly these hours, without overlap, longest period first.
// The hours may be in any order and any location, and one that's given twice counts once.
func (m *Market) Describe(hours []time.Time) ([]Product, error) {
	moments, err := starts(hours)
	if err != nil {
		return nil, err
	}

	heap := newHeap()
	defer freeHeap(heap)
	var result C.periods_NamedProductListOrProblem
	if err := m.call(func() C.periods_TryStatus {
		lent := C.periods_MomentSlice{data: unsafe.SliceData(moments), size: C.size_t(len(moments))}
		return C.periods_try_describe(heap, m.handle, lent, &result)
	}); err != nil {
		return nil, err
	}
	if result.kind != C.periods_NamedProductListOrProblem_ok {
		return nil, problem(unsafe.Pointer(&result.anon0))
	}

	list := (*C.periods_NamedProductList)(unsafe.Pointer(&result.anon0))
	products := make([]Product, list.size)
	for i, product := range unsafe.Slice(list.data, list.size) {
		products[i] = Product{text(product.name), times(product.hours)}
	}
	return products, nil
}

// Spells returns the longest unbroken runs of these hours, in order of time. It takes hours as
// Describe does, and refuses the same ones.
func (m *Market) Spells(hours []time.Time) ([]Spell, error) {
	moments, err := starts(hours)
	if err != nil {
		return nil, err
	}

	heap := newHeap()
	defer freeHeap(heap)
	var result C.periods_NamedSpellListOrProblem
	if err := m.call(func() C.periods_TryStatus {
		lent := C.periods_MomentSlice{data: unsafe.SliceData(moments), size: C.size_t(len(moments))}
		return C.periods_try_describe_spells(heap, m.handle, lent, &result)
	}); err != nil {
		return nil, err
	}
	if result.kind != C.periods_NamedSpellListOrProblem_ok {
		return nil, problem(unsafe.Pointer(&result.anon0))
	}

	list := (*C.periods_NamedSpellList)(unsafe.Pointer(&result.anon0))
	spells := make([]Spell, list.size)
	for i, spell := range unsafe.Slice(list.data, list.size) {
		spells[i] = Spell{text(spell.name), times(spell.hours)}
	}
	return spells, nil
}

// DeliveryDay returns the delivery day that t is in. Use it to get a reference date from the time.
func (m *Market) DeliveryDay(t time.Time) (Date, error) {
	at, err := moment(t)
	if err != nil {
		return Date{}, err
	}

	heap := newHeap()
	defer freeHeap(heap)
	var result C.periods_DateOrProblem
	if err := m.call(func() C.periods_TryStatus {
		return C.periods_try_delivery_day(heap, m.handle, at, &result)
	}); err != nil {
		return Date{}, err
	}
	if result.kind != C.periods_DateOrProblem_ok {
		return Date{}, problem(unsafe.Pointer(&result.anon0))
	}
	date := (*C.periods_Date)(unsafe.Pointer(&result.anon0))
	return Date{int(date.year), time.Month(date.month), int(date.day)}, nil
}

// A heap owns all that a call allocates. The library points into it, so it's in C's memory.
func newHeap() *C.periods_Heap {
	heap := (*C.periods_Heap)(C.malloc(C.sizeof_periods_Heap)) // cgo's malloc never returns nil.
	*heap = C.periods_Heap{}
	return heap
}

func freeHeap(heap *C.periods_Heap) {
	C.periods_free_heap(heap)
	C.free(unsafe.Pointer(heap))
}

// call turns a call that stopped, by a panic or a lack of memory, into an error.
func call(export func() C.periods_TryStatus) error {
	// The reason for a stop is kept by thread.
	runtime.LockOSThread()
	defer runtime.UnlockOSThread()
	if export() != C.periods_RETURNED {
		return fmt.Errorf("the periods library stopped: %s", C.GoString(C.periods_stopped()))
	}
	return nil
}

// call keeps the market's heap from being freed while the library reads it.
func (m *Market) call(export func() C.periods_TryStatus) error {
	if m == nil || m.opened == nil {
		return errors.New("this Market didn't come from NewMarket")
	}
	defer runtime.KeepAlive(m.opened)
	return call(export)
}

func lend(s string) C.periods_Str {
	return C.periods_Str{data: (*C.char)(unsafe.Pointer(unsafe.StringData(s))), size: C.size_t(len(s))}
}

func text(t C.periods_Text) string {
	return string(unsafe.Slice((*byte)(unsafe.Pointer(t.data)), t.size))
}

func problem(failed unsafe.Pointer) error {
	p := (*C.periods_Problem)(failed)
	return fmt.Errorf("%w: %s", problemKinds[p.kind], text(p.message))
}

// No calendar reaches these, and far beyond them a time's microseconds would overflow.
var earliest, latest = time.Date(-1, 1, 1, 0, 0, 0, 0, time.UTC), time.Date(10001, 1, 1, 0, 0, 0, 0, time.UTC)

func moment(t time.Time) (C.periods_Moment, error) {
	if t.Before(earliest) || t.After(latest) {
		return 0, fmt.Errorf("%w: %v", ErrOutsideCalendar, t)
	}
	return C.periods_Moment(t.UnixMicro()), nil
}

func starts(hours []time.Time) ([]C.periods_Moment, error) {
	moments := make([]C.periods_Moment, len(hours))
	for i, hour := range hours {
		var err error
		if moments[i], err = moment(hour); err != nil {
			return nil, err
		}
		if hour.Nanosecond() != 0 { // The library would see only whole microseconds.
			return nil, fmt.Errorf("%w: %v isn't the start of an hour", ErrInvalidHour, hour)
		}
	}
	return moments, nil
}

func times(list C.periods_MomentList) []time.Time {
	hours := make([]time.Time, list.size)
	for i, at := range unsafe.Slice(list.data, list.size) {
		hours[i] = time.UnixMicro(int64(at)).UTC()
	}
	return hours
}
