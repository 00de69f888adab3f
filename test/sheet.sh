# For the other scripts to source. It has no #! line, so it isn't run as a test.

# Writes STATUS.csv, a sheet of 200,000 shots that all have that status.
write_sheet() {
  awk -v status="$1" 'BEGIN {
    print "shot;status;artist;frames;note"
    for (i = 0; i < 200000; i++) printf "SH%06d;%s;Chloé;%d;reprendre la lumière\n", i, status, i % 200
  }' > "$1.csv"
}

import_all() {
  write_sheet "$1"
  "$PROGRAM" import "$1.csv"
}
