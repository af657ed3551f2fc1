# Shared by the scripts here. It has no #! line, so it isn't run as a test.

# Expects the file $1 to contain the text $2.
expect_text() {
  grep -qF -- "$2" "$1" || { echo "expected '$2' in $1, but got: $(tail -n 20 "$1")"; exit 1; }
}
