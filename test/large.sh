#!/bin/sh
# Tries the built program, $PROGRAM, on thirty years of a monthly paper, and on odd articles.
set -eu

# Prints $1 made-up words from a vocabulary of 30,000, with the usual few very common ones. Each
# starts with $2, so that "c" gives base words and "g" gives their soft forms.
words() {
  awk -v count="$1" -v start="$2" -v is_list="${3:-}" 'BEGIN {
    split("ab ed il om un wr ys et ig an", syllables, " ")
    srand(1)
    for (i = 0; i < count; i++) {
      n = is_list ? i : int(30000 ^ rand()) - 1
      word = start
      do { word = word syllables[n % 10 + 1]; n = int(n / 10) } while (n > 0)
      printf "%s%s", word, (i % 12 == 11 ? "\n" : " ")
    }
  }'
}

"$PROGRAM" init > /dev/null
words 30000 c list | xargs "$PROGRAM" accept > /dev/null
test "$("$PROGRAM" list | wc -l)" -eq 30000

words 30000 g > usual.txt
"$PROGRAM" check 1 usual.txt > report
grep -qx 'No new words.' report
for number in $(seq 2 360); do cp wordbook/issues/1.json "wordbook/issues/$number.json"; done

words 200000 ngh > bumper.txt
echo 'câb' >> bumper.txt
"$PROGRAM" check 361 bumper.txt > report
grep -qx 'New words (1)' report
grep -q 'câb  earlier cab ×[0-9]*, last in issue 360' report

"$PROGRAM" withdraw cab > report
test "$(grep -c 'will be asked about again' report)" -eq 2

# Every word is new in the first of these. The second is one word of a million letters.
words 200000 s > new.txt
head -c 1000000 /dev/zero | tr '\0' a > long.txt
"$PROGRAM" check 362 new.txt long.txt --dry-run > report
grep -q '^New words' report
test "$(wc -c < report)" -lt 10000000

# Marks every row of that issue's sheet. Unknown marks are each named, and known ones settle it all.
"$PROGRAM" sheet 362 new.txt long.txt > sheet.tsv
rows=$(($(wc -l < sheet.tsv) - 1))
test "$rows" -gt 15000
sed '2,$s/^/x/' sheet.tsv > marked.tsv
status=0
"$PROGRAM" apply marked.tsv > report 2> faults || status=$?
test "$status" -eq 1
test "$(grep -c '^wordbook: marked.tsv:[0-9]*: ' faults)" -eq "$rows"

sed '2,$s/^/w/' sheet.tsv > marked.tsv
"$PROGRAM" apply marked.tsv > report
test "$(tail -n 1 report)" = 'Unmarked rows: 0.'
test "$("$PROGRAM" sheet 362 new.txt long.txt | wc -l)" -eq 1

# A slip for each of 60,000 corrections. Half are soft forms of those above them, and add nothing.
{ words 30000 t list; words 30000 d list; } | tr ' ' '\n' |
  awk '{ printf "s\t%sx\t\t\t%s\n", $0, $0 }' > marked.tsv
"$PROGRAM" apply marked.tsv > report
test "$(grep -c ' is now a slip for ' report)" -eq 60000
test "$(grep -c ' is now a word' report)" -eq 30000
test "$(grep -c '^t.* is now a word' report)" -eq 30000

# Each of 30,000 names is marked, and then rejected on the next row.
words 30000 N list | tr ' ' '\n' | awk '{ printf "n\t%s\ns\t%s\n", $0, $0 }' > marked.tsv
status=0
"$PROGRAM" apply marked.tsv > report 2> faults || status=$?
test "$status" -eq 1
test "$(grep -c '^wordbook: marked.tsv:[0-9]*[02468]: .* --name' faults)" -eq 30000

# A line with no spaces has 400,000 addresses and contractions, and no words.
awk 'BEGIN { for (i = 0; i < 200000; i++) printf "a@b,"; for (i = 0; i < 200000; i++) printf ")\047n" }' > long.txt
"$PROGRAM" check 0 long.txt --dry-run > report
grep -qx 'Issue 0: 0 words.' report
