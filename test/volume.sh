#!/bin/sh
# Runs each command of the built program on a whole volume: 600 pages of 7 lines of 60 syllables,
# with three choices for each syllable.
set -eu

same() { [ "$1" = "$2" ] || { echo "expected '$2', but got '$1'"; exit 1; }; }

# The last syllable of each line may be ཧཱུྃ, and the first may be ཨོཾ, but neither is likely.
awk 'BEGIN {
  split("ཀ ཁ ག ང ཅ ཆ ཇ ཉ ཏ ཐ ད ན པ ཕ བ མ ཙ ཚ ཛ ཞ ཟ ཡ ར ལ ཤ ས", letters, " ")
  split("ི ུ ེ ོ", vowels, " ")
  split("0.7 0.25 0.05", scores, " ")
  print "page,line,from,to,text,score,left,top,right,bottom"
  for (page = 1; page <= 600; page++) for (line = 1; line <= 7; line++)
    for (at = 0; at < 60; at++) for (k = 1; k <= 3; k++) {
      text = letters[int(rand() * 26) + 1] vowels[int(rand() * 4) + 1] letters[int(rand() * 26) + 1]
      if (k == 3 && at == 0) text = "ཨོཾ"
      if (k == 3 && at == 59) text = "ཧཱུྃ"
      printf "%d,%d,%d,%d,%s་,%s,%d,%d,%d,%d\n", page, line, at, at + 1, text, scores[k],
        at * 60, line * 80, at * 60 + 60, line * 80 + 70
    }
}' > volume.csv

same "$("$PROGRAM" pack volume.csv volume.pecha)" "packed 4,200 lines, 756,000 choices, 0 confirmed"
same "$("$PROGRAM" search volume.pecha ཧཱུྃ་ཨོཾ | grep -c score)" 4199

# Pages that are sorted as text make the same book.
(head -1 volume.csv; tail -n +2 volume.csv | LC_ALL=C sort -s -t, -k1,1) > sorted.csv
"$PROGRAM" pack sorted.csv sorted.pecha > /dev/null
cmp sorted.pecha volume.pecha

# Monks who work at the same time don't overwrite each other.
"$PROGRAM" confirm volume.pecha 300.7 180 --by Tenzin > /dev/null &
"$PROGRAM" confirm volume.pecha 301.1 3 --by Pema > /dev/null &
"$PROGRAM" correct volume.pecha 301.1 1 3 མ་ཎི་ --by Dolma > /dev/null &
"$PROGRAM" confirm volume.pecha 5.5 2 --by Sonam > /dev/null &
wait
"$PROGRAM" withdraw volume.pecha 5.5 2 > /dev/null

same "$("$PROGRAM" prune volume.pecha small.pecha --below 1 | tail -1)" \
  "kept 4,200 lines, 251,999 choices, 3 confirmed"
same "$("$PROGRAM" search small.pecha ཧཱུྃ་ཨོཾ་མ་ཎི | head -1)" "4 of 4 confirmed, score 1.0000"
same "$("$PROGRAM" show small.pecha 301.1 | grep -c confirmed)" 2
"$PROGRAM" read volume.pecha > whole.txt
"$PROGRAM" read small.pecha > small.txt
cmp whole.txt small.txt

# The copy remembers the numbers that were pruned.
same "$("$PROGRAM" correct small.pecha 9.1 0 1 ཨཱཿ --by Pema | awk '/typed/ { print $1 }')" 181

# All the pages make the same book, in whatever order they're named. With only the odd ones, a phrase
# crosses just the six line breaks within each.
"$PROGRAM" extract volume.pecha all.pecha $(seq 600 -1 1) > /dev/null
cmp all.pecha volume.pecha
same "$("$PROGRAM" extract volume.pecha odd.pecha $(seq 1 2 600) | tail -1)" \
  "kept 2,100 lines, 378,001 choices, 2 confirmed"
same "$("$PROGRAM" search odd.pecha ཧཱུྃ་ཨོཾ | grep -c score)" 1800

# A reader that stops early isn't an error.
"$PROGRAM" read volume.pecha 2> errors.txt | head -1 > /dev/null
"$PROGRAM" search volume.pecha ཧཱུྃ་ཨོཾ 2>> errors.txt | head -1 > /dev/null
same "$(cat errors.txt)" ""

# Packs the volume with this score for an empty choice at each syllable, and corrects its two ends.
with_blanks() {
  sed "s/,[^,]*,0\.25,/,,$2,/" volume.csv | "$PROGRAM" pack - "$1" > /dev/null
  "$PROGRAM" correct "$1" 1.1 0 1 ཨཱཿ --by Tenzin > /dev/null
  "$PROGRAM" correct "$1" 600.7 59 60 ཕཊ --by Tenzin > /dev/null
}

# If every syllable may be nothing at all, a phrase still isn't found in lines that are far apart.
with_blanks specks.pecha 0.01
same "$(timeout 60 "$PROGRAM" search specks.pecha ཨཱཿཕཊ 2>&1)" "pecha: no match"
"$PROGRAM" confirm specks.pecha 1.1 180 --by Tenzin > /dev/null
same "$(timeout 60 "$PROGRAM" search specks.pecha ཧཱུྃ་ཨོཾ | grep -c ' choice ')" 8398

# If that's the best reading, the beginning of a phrase stays open to the last page.
with_blanks blank.pecha 0.75
same "$(timeout 60 "$PROGRAM" search blank.pecha ཨཱཿཕཊ | grep -c choices)" 4200
