# What the scripts in test/ and slow/ share. Each runs in an empty folder, with the built program's
# path in PROGRAM.
top=$(dirname "$0")/..
examples=$top/examples

# These run the program with the example emblem, and the second with the A4 example's design too.
with_shield() { "$PROGRAM" -e "$examples/shield.pgm" "$@"; }
certificate() { with_shield -d "$examples/certificate.json" "$@"; }

read_pdf() { python3 "$top/test/read_pdf.py" "$@"; }

# Takes an exit code, and a command that has to end with it.
exits_with() {
  expected=$1 code=0
  shift
  "$@" || code=$?
  [ "$code" = "$expected" ]
}
