# For the scripts that check some of a report's figures. They read it with the . command.

# Runs an awk program on the file report, without its commas. The program calls
# check(name, got, expected), and can read `section`, the first word of the latest heading. This
# fails unless it makes exactly COUNT checks, and they all hold.
#
#     check_figures COUNT PROGRAM [VARIABLE=VALUE...]
check_figures() {
  expected_checks=$1
  figures_program=$2
  shift 2
  tr -d , < report | awk -v expected_checks="$expected_checks" '
    function check(name, got, expected) {
      if (got != expected) { print name ": expected " expected ", but got " got; failed = 1 }
      checks++
    }
    /^[A-Z]/ { section = $1 }
    '"$figures_program"'
    END { check("checks made", checks, expected_checks); exit failed }
  ' "$@"
}
