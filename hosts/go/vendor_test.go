package putwall

import (
	"fmt"
	"os"
	"os/exec"
	"path/filepath"
	"testing"
)

func TestVendoredCopyIsAllThatACallerNeeds(t *testing.T) {
	folder := t.TempDir()
	original, caller := filepath.Join(folder, "original"), filepath.Join(folder, "caller")
	command := func(in, name string, args ...string) string {
		t.Helper()
		cmd := exec.Command(name, args...)
		cmd.Dir = in
		output, err := cmd.CombinedOutput()
		if err != nil {
			t.Fatalf("%v: %v\n%s", cmd, err, output)
		}
		return string(output)
	}

	command(".", "cp", "-R", ".", original)
	command(".", "cp", "-R", "testdata/caller", caller)
	command(caller, "go", "mod", "init", "caller")
	command(caller, "go", "mod", "edit", "-require", "putwall@v0.0.0", "-replace", "putwall="+original)
	command(caller, "go", "mod", "vendor")
	if err := os.RemoveAll(original); err != nil {
		t.Fatal(err)
	}
	command(caller, "go", "build", "-mod=vendor", "-o", "caller")

	expect(t, command(caller, "./caller"), fmt.Sprintf("%+v\n", *run(t, sweptDay())))
}
