package main

import (
	"errors"
	"strings"
	"testing"
	"time"

	"putwall"
)

func TestOnlyTheGreedyPlanJams(t *testing.T) {
	var out strings.Builder
	if err := compare(&out, festival(1111, 600, 24)); err != nil {
		t.Fatal(err)
	}
	others, greedy, _ := strings.Cut(out.String(), "Greedy")
	if strings.Contains(others, "GRIDLOCK") || strings.Count(others, "Orders packed: 599 of 600") != 2 {
		t.Errorf("the first two plans should finish:\n%s", others)
	}
	for _, want := range []string{
		"GRIDLOCK at 8m27s. The wall stopped at 4m24s.",
		"Bin 5 is at the wall, and needs cubbies for orders [68 478 127 182]",
		"Cubby 1: order 144 has 1 of 4 items, and needs bins [4 8 15]",
	} {
		if !strings.Contains(greedy, want) {
			t.Errorf("%q is missing from:\n%s", want, greedy)
		}
	}
}

func TestSupervisedPlanShowsItsVisitsAndHowTheDayEnded(t *testing.T) {
	for cubbies, want := range map[int]string{
		24: "takes 1m0s, and has 4 spares. Visits: 65.\n  Every order was finished by 3h9m44s.",
		60: "takes 1m0s, and has 4 spares. Visits: 16.\n  GRIDLOCK at 1h27m23s.",
	} {
		var out strings.Builder
		if err := compare(&out, festival(1111, 600, cubbies)); err != nil {
			t.Fatal(err)
		}
		others, supervised, _ := strings.Cut(out.String(), "Greedy, with a supervisor")
		if strings.Contains(others, "Visits") || !strings.Contains(supervised, want) {
			t.Errorf("only the last plan should show %q:\n%s", want, &out)
		}
	}
}

func TestFestivalWithNoOrders(t *testing.T) {
	var out strings.Builder
	if err := compare(&out, festival(1, 0, 1)); err != nil || !strings.Contains(out.String(), "0 of 0") {
		t.Errorf("got %v and:\n%s", err, &out)
	}
}

func TestWallWithNoCubbiesIsRefused(t *testing.T) {
	var invalid *putwall.InvalidError
	err := compare(&strings.Builder{}, festival(1, 5, 0))
	if !errors.As(err, &invalid) || invalid.Field != "equipment.cubbies" {
		t.Errorf("got %v", err)
	}
}

func TestChartShowsAStay(t *testing.T) {
	report := &putwall.Report{EndedAt: 60, Orders: []putwall.OrderReport{{
		Stay:     putwall.Optional[putwall.Stay]{Value: putwall.Stay{Since: 10}, Valid: true},
		PackedAt: putwall.Optional[time.Duration]{Value: 15, Valid: true},
	}}}
	want := strings.Repeat(" ", 10) + "▄▄▄▄▄" + strings.Repeat(" ", 45)
	if got := occupancyChart(report, 2); got != want {
		t.Errorf("got |%s|", got)
	}
}
