#!/bin/sh
# Merges fully confirmed volumes: 600 pages of 7 lines of 60 syllables, with three choices for each.
set -eu

same() { [ "$1" = "$2" ] || { echo "expected '$2', but got '$1'"; exit 1; }; }

# Confirming 4,200 lines one at a time would be too slow, so this writes a file as FORMAT.md says.
# Its second argument says which of each three choices is confirmed: 0 is none, and 4 a typed one.
# A third says which has been withdrawn.
volume() {
  LC_ALL=C awk -v confirmed="$2" -v withdrawn="${3:-0}" '
    function number(n) {
      for (; n >= 128; n = int(n / 128)) printf "%c", n % 128 + 128
      printf "%c", n
    }
    function text(s) { number(length(s)); printf "%s", s }
    BEGIN {
      printf "PECHA%c", 3
      number(605); text("Pema"); text("ཀ་"); text("ཁ་"); text("ག་"); text("ང་")
      for (page = 1; page <= 600; page++) text(page "")
      number(4200)
      choices = confirmed == 4 ? 4 : 3
      for (page = 1; page <= 600; page++) for (line = 1; line <= 7; line++) {
        number(page + 4); number(line); number(withdrawn ? 4 : 0); number(60 * choices)
        for (at = 0; at < 60; at++) for (k = 1; k <= choices; k++) {
          number(k == 4 ? 181 + at : at * 3 + k); number(at); number(1); number(k)
          number(k == 4 ? 0 : 3001); number(at * 60); number(60); number(0); number(70)
          number(k == confirmed)
        }
        if (!withdrawn) continue
        number(60)
        for (at = 0; at < 60; at++) { number(at); number(1); number(withdrawn) }
      }
    }' > "$1"
  gzip -1 < "$1" | tail -c 8 | head -c 4 > checksum
  cat checksum >> "$1"
}

# Prints the exit code and the counts.
merge() {
  code=0
  timeout 30 "$PROGRAM" merge "$@" > rows.txt || code=$?
  echo "$code: $(tail -1 rows.txt)"
}

volume home.pecha 0
volume second.pecha 2
volume typed.pecha 4
volume withdrawn.pecha 0 2
cp home.pecha other-home.pecha

same "$(merge home.pecha second.pecha)" "0: 252,000 brought in, 0 already here, 0 held back"
same "$(grep -c 'confirmed choice' rows.txt)" 252000
same "$(merge home.pecha second.pecha)" "0: 0 brought in, 252,000 already here, 0 held back"
same "$(merge home.pecha typed.pecha)" "1: 0 brought in, 0 already here, 252,000 held back"
same "$(tail -2 rows.txt | head -1)" "600.7  59-60  Pema  conflicts with choice 179  ང་"
same "$(merge home.pecha withdrawn.pecha)" \
  "1: 0 brought in, 0 already here, 0 held back, 252,000 withdrawn there"
same "$(tail -2 rows.txt | head -1)" "600.7  59-60  Pema  withdrawn there, still choice 179  ཁ་"

# A monk who works during a merge isn't overwritten, whichever comes first.
merge other-home.pecha typed.pecha > counts.txt &
"$PROGRAM" correct other-home.pecha 600.7 59 60 ང་ --by Dolma > listing.txt
wait
if grep -q Dolma listing.txt; then
  same "$(cat counts.txt)" "0: 251,999 brought in, 1 already here, 0 held back"
else
  same "$(cat counts.txt)" "0: 252,000 brought in, 0 already here, 0 held back"
fi
same "$("$PROGRAM" show other-home.pecha 600.7 | grep -c Dolma)" "$(grep -c Dolma listing.txt)"
same "$(merge typed.pecha other-home.pecha)" "0: 0 brought in, 252,000 already here, 0 held back"
