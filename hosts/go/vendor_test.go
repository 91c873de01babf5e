package putwall

import (
	"fmt"
	"os"
	"path/filepath"
	"testing"
)

func TestVendoredCopyIsAllThatACallerNeeds(t *testing.T) {
	folder := t.TempDir()
	original, caller := filepath.Join(folder, "original"), filepath.Join(folder, "caller")

	command(t, ".", "cp", "-R", ".", original)
	command(t, ".", "cp", "-R", "testdata/caller", caller)
	command(t, caller, "go", "mod", "init", "caller")
	command(t, caller, "go", "mod", "edit", "-require", "putwall@v0.0.0", "-replace", "putwall="+original)
	command(t, caller, "go", "mod", "vendor")
	if err := os.RemoveAll(original); err != nil {
		t.Fatal(err)
	}
	command(t, caller, "go", "build", "-mod=vendor", "-o", "caller")

	expect(t, command(t, caller, "./caller"), fmt.Sprintf("%+v\n", *run(t, sweptDay())))
}
