package putwall

import (
	"errors"
	"math"
	"testing"
	"time"
)

func supervisedDay(orders int, supervisor Supervisor) Scenario {
	scenario := dayOfPairs(orders)
	scenario.Supervisor = &supervisor
	return scenario
}

func TestVisitsOfALoanAndASwap(t *testing.T) {
	for _, spares := range []int{1, math.MaxInt} {
		scenario := supervisedDay(3, Supervisor{Delay: time.Minute, Spares: spares})
		scenario.Equipment.Bins = 1
		report := run(t, scenario)
		expect(t, report.Visits, []Visit{
			{CalledAt: 41 * time.Second, ArrivedAt: 101 * time.Second, Loaned: some(1)},
			{CalledAt: 156 * time.Second, ArrivedAt: 216 * time.Second, BroughtIn: []int{1}, SentBack: []int{0}},
		})
		expect(t, report.EndedAt, 279*time.Second)
	}
}

func TestZeroSupervisorIsStillASupervisor(t *testing.T) {
	scenario := supervisedDay(3, Supervisor{})
	expect(t, run(t, scenario).Visits, []Visit{
		{CalledAt: 90 * time.Second, ArrivedAt: 90 * time.Second, BroughtIn: []int{1}, SentBack: []int{0}},
	})

	scenario.Supervisor = nil
	expect(t, run(t, scenario).Visits, nil)
}

func TestBadSupervisor(t *testing.T) {
	_, err := Simulate(supervisedDay(3, Supervisor{Delay: -1}))
	expect[error](t, err, &InvalidError{"supervisor.delay", "is -1, but must be at least 0"})
	_, err = Simulate(supervisedDay(3, Supervisor{Spares: -1}))
	expect[error](t, err, &InvalidError{"supervisor.spares", "is -1, but must be at least 0"})
	_, err = Simulate(supervisedDay(3, Supervisor{Delay: math.MaxInt64}))
	expect(t, errors.Is(err, ErrClockOverflow), true)
}

// In each of these, a search of the queue, a bin, the pick lists or the cubbies on every visit would
// take time with the square of the orders.
func TestBigSupervisedDay(t *testing.T) {
	const orders = 100_000
	for _, c := range []struct {
		name      string
		equipment Equipment
		batchSize int
		delay     time.Duration
	}{
		{"usual", Equipment{Cubbies: 2, Bins: 4, BinCapacity: 3, Reach: 1}, 3, time.Minute},
		{"long queue", Equipment{Cubbies: 2, Bins: orders, BinCapacity: 3, Reach: 1}, 3, time.Hour},
		{"awaited bins far back", Equipment{Cubbies: 2, Bins: orders, BinCapacity: 3, Reach: 1}, orders, time.Hour},
		{"loans far ahead", Equipment{Cubbies: 2, Bins: 4, BinCapacity: 3, Reach: 1}, orders, time.Minute},
		{"two huge bins", Equipment{Cubbies: 2, Bins: 4, BinCapacity: orders, Reach: 1}, orders, time.Minute},
		{"many cubbies", Equipment{Cubbies: orders / 2, Bins: 4, BinCapacity: 1, Reach: 1}, orders, time.Minute},
		{"long reach", Equipment{Cubbies: 2, Bins: orders / 4, BinCapacity: 1, Reach: orders / 4}, orders, time.Minute},
	} {
		t.Run(c.name, func(t *testing.T) {
			scenario := supervisedDay(orders, Supervisor{Delay: c.delay, Spares: orders})
			scenario.Equipment, scenario.Policy.BatchSize = c.equipment, c.batchSize
			if visits := len(runBigDay(t, scenario).Visits); visits < orders/10 {
				t.Errorf("there were only %d visits", visits)
			}
		})
	}
}
