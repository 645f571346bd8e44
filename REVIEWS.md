# Reviews

## 2027-01-09, at 62200fd
One small bug. No ruling was lost, and nothing panicked.

### Tried
- **Text:** contractions, addresses, bylines, odd file names, UTF-16, Latin-1 and a character cut in two. Words with each character up to U+1FFFF went through `sheet`, `apply`, `list` and `check`.
- **Corrections:** 400 random sheets, whose corrections were compared with `explain` and `accept` run one at a time, and with a dry run. Also repeats and withdrawals.
- **Saving:** a rulings.json that was empty, cut short, doubled or had repeated keys; links; 40 commands at once; `apply` killed at eight moments; `sheet` piped into `apply`; a full output device.
- **Size:** an issue of 30,000 words after 60 others took 1.4 s. A sheet of all 1.8 million words, with 188,000 rows, took 21 s, and applying that many slips with corrections took about 1 s.

### Bugs
**1. A contraction that doesn't touch a letter is asked about as a word.** It happens after a closing quote, a bracket or a space, as when a title is quoted.

    $ wordbook init
    $ wordbook accept mae y cymro dda
    $ echo 'Mae “Y Cymro”’n dda.' > a.txt
    $ wordbook check 1 a.txt

The right answer is `Issue 1: 4 words.` and `No new words.`, as it is without the quotes, since NOTES.md says that 'n and the other contractions "are cut off and not checked". The program counts 5 words, and asks about `n  n  a.txt:1 "n"`. `(Y Cymro)'n`, `Cyf.'n` and `Mae 'r Cymro` likewise ask about *n* or *r*.

### For the owner to decide
Each of these follows the ticket, README.md or NOTES.md, but could hurt. The worst come first.

1. **A correction can be reported as a slip for itself.** After `reject gwyneb --for wyneb`, the corrected article gets `wyneb  from gwyneb (soft, drops g), a slip for wyneb`. The new slip gives *wyneb*, so it isn't new and isn't accepted. After `reject cymru --for Cymru`, it gets `Cymru  a slip for Cymru`. `reject` warns of neither. `accept wyneb` and `name Cymru` mend them.
2. **A correction can settle one columnist's dialect spelling for everyone.** After `dialect mas --by Dai`, `reject bâs --for bas` accepts *bas*, which gives *mas*. Mair's *mas* is then no longer asked about, though nobody typed `accept`.
3. **A dialect spelling can keep a standard correction from being accepted.** After `dialect gallt --by Mair`, `reject alld --for allt` leaves *allt* new, so it's asked about, though the ticket would accept it. This is the open question in NOTES.md, which gives only the case of the dialect spelling itself.
4. **Dialect spellings that end like a contraction can't be checked or accepted.** *da'th* is read as *da*, and passes in anyone's article once *da* is a word. *mla'n* is asked about as *mla*, and `dialect "mla'n" --by Dai` is refused.
5. **A short run-on byline goes unchecked.** A file with just `Gan: Mair Jones. Cynhaliwyd cyngerdd yn y neuadd nos Sadwrn.` gets `0 words` and `No new words.` A line of prose that starts `gan:` is taken for a byline too.
6. **A mistyped issue number replaces that issue's record, with no warning.** After `check 1` on other articles, *tim* no longer departs from issue 1's *tîm*. It takes the old articles to get that back.
7. **A base word may be offered that can't be accepted.** *CD-au* and *CD-iau* go under `Cd-`, and `apply` refuses those rows until the base is changed.
8. **A web address with two hyphens in its host is partly checked.** `www.xn--caf-dma.com/llwybr` asks about *caf-dma*, *com* and *llwybr*.
