package main

import (
	"os/exec"
	"path/filepath"
	"strings"
	"testing"
)

const largestWall = "1537228672809129301"

// planner is the path of the built program.
type planner string

func buildPlanner(t *testing.T) planner {
	t.Helper()
	path := filepath.Join(t.TempDir(), "planner")
	if output, err := exec.Command("go", "build", "-o", path).CombinedOutput(); err != nil {
		t.Fatalf("%v\n%s", err, output)
	}
	return planner(path)
}

func (p planner) run(cubbies string) (stdout, stderr string, err error) {
	var out, messages strings.Builder
	command := exec.Command(string(p), "-cubbies", cubbies)
	command.Stdout, command.Stderr = &out, &messages
	err = command.Run()
	return out.String(), messages.String(), err
}

func (p planner) expectRefusal(t *testing.T, cubbies string) {
	t.Helper()
	stdout, stderr, err := p.run(cubbies)
	if err == nil || stdout != "" || !strings.Contains(stderr, "-cubbies") || !strings.Contains(stderr, largestWall) {
		t.Errorf("%s cubbies printed %d runs, and ended with %v: %s", cubbies, strings.Count(stdout, "batches of"), err, stderr)
	}
}

func TestLargestWall(t *testing.T) {
	program := buildPlanner(t)
	if stdout, stderr, err := program.run(largestWall); err != nil || strings.Count(stdout, "batches of") != 4 {
		t.Errorf("got %v and:\n%s%s", err, stdout, stderr)
	}
	for _, cubbies := range []string{"1537228672809129302", "2000000000000000000", "6148914691236517206", "9223372036854775807"} {
		program.expectRefusal(t, cubbies)
	}
}
