// Command periods is a small caller of the library.
package main

import (
	"bufio"
	"errors"
	"flag"
	"fmt"
	"io"
	"os"
	"strings"
	"time"

	"power/periods"
)

const usage = `usage: periods [-on YYYY-MM-DD] CALENDAR.json COMMAND

  hours REQUEST      prints the start of each hour in the request, in UTC
  products REQUEST   prints the request as named products
  describe           prints products for the RFC 3339 times on standard input
  spells REQUEST     prints the request as unbroken spells
  spells             prints spells for the RFC 3339 times on standard input

-on gives the reference date, which is otherwise the current delivery day.`

var errUsage = errors.New(usage)

func main() {
	out := bufio.NewWriter(os.Stdout)
	if err := errors.Join(run(os.Args[1:], os.Stdin, out), out.Flush()); err != nil {
		fmt.Fprintln(os.Stderr, err)
		if errors.Is(err, errUsage) {
			os.Exit(2)
		}
		os.Exit(1)
	}
}

func run(args []string, in io.Reader, out io.Writer) error {
	flags := flag.NewFlagSet("periods", flag.ContinueOnError)
	flags.SetOutput(io.Discard)
	on := flags.String("on", "", "")
	if flags.Parse(args) != nil || flags.NArg() < 2 {
		return errUsage
	}

	calendar, err := os.ReadFile(flags.Arg(0))
	if err != nil {
		return err
	}
	market, err := periods.NewMarket(calendar)
	if err != nil {
		return err
	}

	var hours []time.Time
	command, request := flags.Arg(1), strings.Join(flags.Args()[2:], " ")
	switch {
	case command == "hours" || command == "products" || command == "spells" && request != "":
		hours, err = resolve(market, *on, request)
	case (command == "describe" || command == "spells") && request == "":
		hours, err = readHours(in)
	default:
		err = errUsage
	}
	if err != nil {
		return err
	}

	if command == "hours" {
		for _, hour := range hours {
			fmt.Fprintln(out, hour.Format(time.RFC3339))
		}
		return nil
	}

	if command == "spells" {
		spells, err := market.Spells(hours)
		for _, spell := range spells {
			fmt.Fprintf(out, "%s (%d h)\n", spell.Name, len(spell.Hours))
		}
		return err
	}

	products, err := market.Describe(hours)
	for _, product := range products {
		fmt.Fprintf(out, "%s (%d h)\n", product.Name, len(product.Hours))
	}
	return err
}

func resolve(market *periods.Market, on, request string) ([]time.Time, error) {
	reference, err := referenceDate(market, on)
	if err != nil {
		return nil, err
	}
	return market.Resolve(reference, request)
}

func referenceDate(market *periods.Market, on string) (periods.Date, error) {
	if on == "" {
		return market.DeliveryDay(time.Now())
	}
	date, err := time.Parse(time.DateOnly, on)
	return periods.Date{Year: date.Year(), Month: date.Month(), Day: date.Day()}, err
}

func readHours(in io.Reader) ([]time.Time, error) {
	var hours []time.Time
	words := bufio.NewScanner(in)
	words.Split(bufio.ScanWords)
	for words.Scan() {
		hour, err := time.Parse(time.RFC3339, words.Text())
		if err != nil {
			return nil, err
		}
		hours = append(hours, hour)
	}
	return hours, words.Err()
}
