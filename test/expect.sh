# Helpers for the other scripts. It has no #! line, so it isn't run as a test.

# Checks that a file has some text. The file may be huge, so a failure shows only its end.
expect_text() {
  grep -qF -- "$2" "$1" || {
    echo "expected '$2' in $1, but got: $(tail -n 12 "$1" | cut -c 1-200)"
    exit 1
  }
}
