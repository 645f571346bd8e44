# Reviews

## 2027-01-09, at 62200fd
One small bug. No ruling was lost, and nothing panicked.

### Tried
- **Text:** contractions, addresses, bylines, odd file names, UTF-16, Latin-1 and a character cut in two. Words with each character up to U+1FFFF went through `sheet`, `apply`, `list` and `check`.
- **Corrections:** 400 random sheets, whose corrections were compared with `explain` and `accept` run one at a time, and with a dry run. Also repeats and withdrawals.
- **Saving:** a rulings.json that was empty, cut short, doubled or had repeated keys; links; 40 commands at once; `apply` killed at eight moments; `sheet` piped into `apply`; a full output device.
- **Size:** an issue of 30,000 words after 60 others took 1.4 s. A sheet of all 1.8 million words, with 188,000 rows, took 21 s, and applying that many slips with corrections took about 1 s.

### Bugs
**1. A contraction that doesn't touch a letter is asked about as a word.** It happens after a closing quote, a bracket or a space, as when a title is quoted.

    $ wordbook init
    $ wordbook accept mae y cymro dda
    $ echo 'Mae “Y Cymro”’n dda.' > a.txt
    $ wordbook check 1 a.txt

The right answer is `Issue 1: 4 words.` and `No new words.`, as it is without the quotes, since NOTES.md says that 'n and the other contractions "are cut off and not checked". The program counts 5 words, and asks about `n  n  a.txt:1 "n"`. `(Y Cymro)'n`, `Cyf.'n` and `Mae 'r Cymro` likewise ask about *n* or *r*.

### For the owner to decide
Each of these follows the ticket, README.md or NOTES.md, but could hurt. The worst come first.

1. **A correction can be reported as a slip for itself.** After `reject gwyneb --for wyneb`, the corrected article gets `wyneb  from gwyneb (soft, drops g), a slip for wyneb`. The new slip gives *wyneb*, so it isn't new and isn't accepted. After `reject cymru --for Cymru`, it gets `Cymru  a slip for Cymru`. `reject` warns of neither. `accept wyneb` and `name Cymru` mend them.
2. **A correction can settle one columnist's dialect spelling for everyone.** After `dialect mas --by Dai`, `reject bâs --for bas` accepts *bas*, which gives *mas*. Mair's *mas* is then no longer asked about, though nobody typed `accept`.
3. **A dialect spelling can keep a standard correction from being accepted.** After `dialect gallt --by Mair`, `reject alld --for allt` leaves *allt* new, so it's asked about, though the ticket would accept it. This is the open question in NOTES.md, which gives only the case of the dialect spelling itself.
4. **Dialect spellings that end like a contraction can't be checked or accepted.** *da'th* is read as *da*, and passes in anyone's article once *da* is a word. *mla'n* is asked about as *mla*, and `dialect "mla'n" --by Dai` is refused.
5. **A short run-on byline goes unchecked.** A file with just `Gan: Mair Jones. Cynhaliwyd cyngerdd yn y neuadd nos Sadwrn.` gets `0 words` and `No new words.` A line of prose that starts `gan:` is taken for a byline too.
6. **A mistyped issue number replaces that issue's record, with no warning.** After `check 1` on other articles, *tim* no longer departs from issue 1's *tîm*. It takes the old articles to get that back.
7. **A base word may be offered that can't be accepted.** *CD-au* and *CD-iau* go under `Cd-`, and `apply` refuses those rows until the base is changed.
8. **A web address with two hyphens in its host is partly checked.** `www.xn--caf-dma.com/llwybr` asks about *caf-dma*, *com* and *llwybr*.

## 2027-01-09, at d87aa2e
A second review, of what the first didn't try. Two small bugs. No saved ruling was lost, and nothing panicked. The program hasn't changed since the first, so its bug and its cases still stand.

### Tried
- **The rules:** a model written from NOTES.md, with the starter tables and real Welsh words, on 1,500 random wordbooks of three issues each. Every query, heading, slip, departure and form with two base words agreed.
- **The command line:** repeated options, values without their quotes, `help` as a word, odd issue numbers, and articles from pipes and links.
- **Text and tables:** wrapped lines, headlines, other apostrophes, control characters, bylines in reviews and letters, and 29 odd table rows.
- **Saving:** issue records that were cut short, renamed or a broken link; a save that runs out of room; `check` run 40 times under a timed kill; `check`, `withdraw`, `accept` and `init` at once.
- **Size:** after 500 issues of 30,000 words, `check` and `withdraw` each took 16 s, and `check` took 700 MB. With a table of 700 endings it took 35 s. Twelve files that repeat one pattern 100,000 times or more each took under a second.

### Bugs
**1. A second `--for` or `--by` replaces the first, so a ruling is saved that nobody gave.**

    $ wordbook init
    $ wordbook reject tim --for tîm llythr --for llythyr
    tim is now a slip for llythyr.
    llythr is now a slip for llythyr.
    llythyr is now a word.

The right answer is exit code 2 with nothing saved, since README.md's usage has one `--for`, and gives that code for a wrong command line. The program exits with 0, drops *tîm*, and saves *tim* as a slip for *llythyr*. Likewise `dialect isio --by Mair moyn --by Dai` gives Mair's *isio* to Dai, and nothing to Mair. Only the lines that confirm the rulings show it.

**2. A row marked `d` isn't settled if the byline has a control character.** That can be an old editor's Ctrl-Z at the end of the file, or a Windows apostrophe that was converted as Latin-1.

    $ wordbook init
    $ printf 'Gan: Mair O\222Brien\nisio\n' | iconv -f latin1 -t utf8 > a.txt
    $ wordbook sheet 1 a.txt | sed '2s/^/d/' > marked.tsv
    $ wordbook apply marked.tsv
    isio is now a dialect spelling for Mair O�Brien.
    Unmarked rows: 0.
    $ wordbook check 1 a.txt

The right answer is `No new words.`, by rules 1 and 11 of NOTES.md, or else an earlier refusal of the byline. The program asks about *isio* again, `by Mair O�Brien`, the very name that it has just confirmed. `printf 'isio\nGan: Mair\032' > a.txt` does the same, and applying the sheet again then says that *isio* is "already a dialect spelling".

### For the owner to decide
Each of these follows README.md or NOTES.md, or may be deliberate, but could hurt. The worst come first.

1. **Rejecting an accepted name seems to work, but the name still passes.** After `name Caernarvon`, `reject Caernarvon --for Caernarfon` says that it's now a slip, yet `check` says nothing about *Caernarvon*. Rejecting an accepted word is refused, with advice to withdraw it first.
2. **`withdraw Haf` withdraws the word *haf*, and leaves the name,** if both are accepted. The name takes `--name`, and the capital is ignored.
3. **A slip can have a good word reported for correction.** After README.md's own `tim` for `tîm`, the *dim* of `Does dim byd.` is listed as a slip, and gets no row on a sheet, until *dim* is accepted.
4. **A book's author is taken for its reviewer.** In a review, a line `Awdur: Kate Roberts` makes her the columnist, so `d` marks go to her. With the reviewer's `Gan:` too, the article is refused. The usual `Gan Mair Jones`, with no colon, is no byline.
5. **A value without its quotes makes extra rulings.** `reject nol --for yn ôl` rejects *ôl* and accepts *yn*. `dialect rwan --by Mair Jones` accepts *jones*, and both are for a columnist called Mair.
6. **A headline can set a name's capitals.** In `CYMRU: o Gymru, Cymru`, the sheet's base for *Gymru* is *CYMRU*. Once that's marked `n`, *cymru* gets `the name is written CYMRU`.
7. **The word before is sometimes ignored, and NOTES.md doesn't say when.** With a line break in `dy gath`, the base is *gath*, so `w` accepts that and not *cath*. `i ardd` goes under *ardd*. A row `soft after i'w` is taken but never matches, though `soft after 'w` does. The right base is still among the others.
8. **A word that's split at a line's end is read as two,** even by a hidden hyphen, as in text from a PDF. So is one with `` ` `` or `´` for its apostrophe, or `^` for its accent: `tw^r` asks about *tw* and *r*.
9. **Some mistakes in the tables are taken without a word.** `au iau od` on one line means that -au replaces -iau or -od, so *cathod* stays new. `soft dy ei`, with `after` left out, is taken for a change.
10. **Some web addresses are checked as words:** `papurbro.cymru`, which has no `www.`, and `Gwefan-www.papur.cymru`, which has.
11. **A last f can point to the wrong word.** After an issue with *golff* twice and *gôl* once, *golf* departs from *gôl*. *staf* doesn't depart from *staff*.
