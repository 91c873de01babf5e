package putwall

import (
	"os"
	"path/filepath"
	"strings"
	"testing"
)

func TestReadmeExampleRunsAsShown(t *testing.T) {
	readme, err := os.ReadFile("../../README.md")
	if err != nil {
		t.Fatal(err)
	}
	block := func(language string) string {
		_, rest, _ := strings.Cut(string(readme), "```"+language+"\n")
		text, _, _ := strings.Cut(rest, "```")
		return text
	}

	program := filepath.Join(t.TempDir(), "main.go")
	if err := os.WriteFile(program, []byte(block("go")), 0o600); err != nil {
		t.Fatal(err)
	}
	expect(t, command(t, ".", "go", "run", program), block("text"))
}
