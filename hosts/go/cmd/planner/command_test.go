package main

import (
	"fmt"
	"math/big"
	"math/rand/v2"
	"os/exec"
	"path/filepath"
	"strings"
	"testing"
)

const largestWall = "1537228672809129301"

// planner is the path of the built program.
type planner string

func buildPlanner(t *testing.T) planner {
	t.Helper()
	path := filepath.Join(t.TempDir(), "planner")
	if output, err := exec.Command("go", "build", "-o", path).CombinedOutput(); err != nil {
		t.Fatalf("%v\n%s", err, output)
	}
	return planner(path)
}

func (p planner) run(cubbies string) (stdout, stderr string, err error) {
	var out, messages strings.Builder
	command := exec.Command(string(p), "-cubbies", cubbies)
	command.Stdout, command.Stderr = &out, &messages
	err = command.Run()
	return out.String(), messages.String(), err
}

func (p planner) expectRefusal(t *testing.T, cubbies string) {
	t.Helper()
	stdout, stderr, err := p.run(cubbies)
	if err == nil || stdout != "" || !strings.Contains(stderr, "-cubbies") || !strings.Contains(stderr, largestWall) {
		t.Errorf("%s cubbies printed %d runs, and ended with %v: %s", cubbies, strings.Count(stdout, "batches of"), err, stderr)
	}
}

func TestLargestWall(t *testing.T) {
	program := buildPlanner(t)
	if stdout, stderr, err := program.run(largestWall); err != nil || strings.Count(stdout, "batches of") != 4 {
		t.Errorf("got %v and:\n%s%s", err, stdout, stderr)
	}
	for _, cubbies := range []string{"1537228672809129302", "2000000000000000000", "6148914691236517206", "9223372036854775807"} {
		program.expectRefusal(t, cubbies)
	}
}

// The policies are worked out here in numbers that can't wrap, for a count of each length in bits.
func TestAnyWallGetsItsExactPoliciesOrIsRefused(t *testing.T) {
	program, random := buildPlanner(t), rand.New(rand.NewPCG(5, 5))
	for bits := range uint(70) {
		cubbies := new(big.Int).SetUint64(1<<63 | random.Uint64())
		cubbies.Lsh(cubbies, bits).Rsh(cubbies, 63)
		times := func(n int64) *big.Int { return new(big.Int).Mul(cubbies, big.NewInt(n)) }
		if !times(6).IsInt64() {
			program.expectRefusal(t, cubbies.String())
			continue
		}

		half := new(big.Int).Sub(cubbies, new(big.Int).Rsh(cubbies, 1))
		stdout, stderr, err := program.run(cubbies.String())
		for name, policy := range map[string][2]*big.Int{
			"Cautious":                  {half, cubbies},
			"Bold":                      {cubbies, times(3)},
			"Greedy":                    {times(3), times(6)},
			"Greedy, with a supervisor": {times(3), times(6)},
		} {
			want := fmt.Sprintf("%s: batches of %v, at most %v orders open, %v cubbies\n", name, policy[0], policy[1], cubbies)
			if err != nil || !strings.Contains(stdout, want) {
				t.Errorf("wanted %q, and got %v and:\n%s%s", want, err, stdout, stderr)
			}
		}
	}
}
