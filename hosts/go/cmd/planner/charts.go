package main

import (
	"fmt"
	"io"
	"slices"
	"time"

	"putwall"
)

func printCompletions(out io.Writer, scenario putwall.Scenario, report *putwall.Report) {
	var waits []time.Duration
	short, allShort := 0, 0
	for i, order := range report.Orders {
		short += order.Short
		if order.Status == putwall.AllShort {
			allShort++
		}
		if order.PackedAt.Valid {
			waits = append(waits, order.PackedAt.Value-scenario.Orders[i].PlacedAt)
		}
	}
	fmt.Fprintf(out, "  Orders packed: %d of %d. Entirely short: %d. Items short: %d.\n",
		len(waits), len(report.Orders), allShort, short)
	if len(waits) > 0 {
		slices.Sort(waits)
		fmt.Fprintf(out, "  From order to parcel: median %v, longest %v\n", waits[len(waits)/2], waits[len(waits)-1])
	}
}

// occupancyChart draws how full the wall was at evenly spaced moments of the run.
func occupancyChart(report *putwall.Report, cubbies int) string {
	const width = 60
	bars := []rune(" ▁▂▃▄▅▆▇█")
	chart := make([]rune, width)
	for column := range chart {
		now := report.EndedAt / width * time.Duration(column)
		inUse := 0
		for _, order := range report.Orders {
			hasLeft := order.PackedAt.Valid && order.PackedAt.Value <= now
			if order.Stay.Valid && order.Stay.Value.Since <= now && !hasLeft {
				inUse++
			}
		}
		chart[column] = bars[inUse*(len(bars)-1)/cubbies]
	}
	return string(chart)
}

func printVisits(out io.Writer, supervisor putwall.Supervisor, report *putwall.Report) {
	fmt.Fprintf(out, "  The supervisor takes %v, and has %d spares. Visits: %d.\n",
		supervisor.Delay, supervisor.Spares, len(report.Visits))
	if report.Gridlock == nil {
		fmt.Fprintf(out, "  Every order was finished by %v.\n", report.EndedAt)
	}
}

func printGridlock(out io.Writer, report *putwall.Report) {
	jam := report.Gridlock
	fmt.Fprintf(out, "  GRIDLOCK at %v. The wall stopped at %v.\n", report.EndedAt, jam.WallStoppedAt)
	for _, bin := range jam.BlockingBins {
		fmt.Fprintf(out, "    Bin %d is at the wall, and needs cubbies for orders %v\n", bin.Bin, bin.Orders)
	}
	fmt.Fprintf(out, "    Queued behind them: bins %v\n", jam.QueuedBins)
	fmt.Fprintf(out, "    Waiting for an empty container: bins %v\n", jam.UnpickedBins)
	for _, stuck := range jam.StuckOrders {
		present := report.Orders[stuck.Order].Present
		fmt.Fprintf(out, "    Cubby %d: order %d has %d of %d items, and needs bins %v\n",
			stuck.Cubby, stuck.Order, present, present+stuck.Missing, stuck.AwaitedBins)
	}
}
