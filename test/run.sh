#!/bin/sh
# Takes the built program, $PROGRAM, through two issues, and then through what only a shell can do.
set -eu

wordbook() { "$PROGRAM" "$@"; }

{
  wordbook init
  printf 'Gan: Mair\ndy gath, fy nghath\ntîm, isio\n' > mair.txt
  wordbook check 1 mair.txt
  wordbook accept cath dy fy tîm > /dev/null
  wordbook dialect isio --by Mair
  printf 'Gan: Dai\ncathod, tim, isio\n' > dai.txt
  wordbook check 2 dai.txt
} > printed

diff - printed <<'END'
Wrote changes.txt and endings.txt.
Issue 1: 6 words.

New words (5)
  cath  gath    mair.txt:2 "dy gath" by Mair
        nghath  mair.txt:2 "fy nghath" by Mair
  dy    dy      mair.txt:2 "dy" by Mair         or from ty
  fy    fy      mair.txt:2 "fy" by Mair         or from by, my
  isio  isio    mair.txt:3 "isio" by Mair       or from gisio
  tîm   tîm     mair.txt:3 "tîm" by Mair
isio is now a dialect spelling for Mair.
Issue 2: 3 words.

New words (2)
  isio  isio  dai.txt:2 "isio" by Dai  or from gisio
  tim   tim   dai.txt:2 "tim" by Dai

Spellings that depart from earlier issues (1)
  tim  earlier tîm ×1, last in issue 1  dai.txt:2
END

# The round trip, with a bar for each tab.
printf 'Gan: Dai\nisio, tim, Fangor\nfy nghi, capel\n' > dai.txt
wordbook sheet 2 dai.txt > queries.tsv
tr '\t' '|' < queries.tsv > printed
sed -e '/^|nghi|/s/^/w/' -e 's/^|Fangor|Fangor/n|Fangor|Bangor/' -e '/^|isio|/s/^/d/' \
  -e 's/^|tim|tim|Dai|/s&tîm/' printed | tr '|' '\t' > marked.tsv
wordbook apply marked.tsv >> printed

diff - printed <<'END'
mark|form|base|columnist|correction|uses|where|others|earlier
|capel|capel|Dai||1|dai.txt:3 capel||
|nghi|ci|Dai||1|dai.txt:3 fy nghi||
|Fangor|Fangor|Dai||1|dai.txt:2 Fangor|Bangor, Mangor|
|isio|isio|Dai||1|dai.txt:2 isio|gisio|
|tim|tim|Dai||1|dai.txt:2 tim||tîm ×1, last in issue 1
ci is now a word.
Bangor is now a name.
isio is now a dialect spelling for Dai.
tim is now a slip for tîm.
Unmarked rows: 1.
END

{
  wordbook reject llythr --for llythyr
  wordbook reject gatth --for gath
} > printed

diff - printed <<'END'
llythr is now a slip for llythyr.
llythyr is now a word.
gatth is now a slip for gath.
END

# Volunteers who rule at the same moment don't lose each other's rulings.
wordbook init --book papur > /dev/null
for word in un dau tri pedwar pump chwech saith wyth; do
  wordbook accept "$word" --book papur > /dev/null &
done
wait
test "$(wordbook list --book papur | wc -l)" -eq 8

# siân and siôn in Latin-1 are printed alike, and are still two articles.
sian=$(printf 'si\342n') sion=$(printf 'si\364n')
echo un > "$sian"
echo dau > "$sion"
wordbook check 1 "$sian" "$sion" "$sian" --book papur > printed
grep -qx 'Issue 1: 2 words.' printed
