# wordbook

Builds a community paper's own Welsh word list, issue by issue. It knows that *gath* and *nghath* are *cath*, asks only about words that are really new, and points out spellings that depart from earlier issues.

Build it with `stet build`, and copy tmp/main onto your PATH as `wordbook`.

## An example

    $ wordbook init
    Wrote changes.txt and endings.txt.
    $ printf 'Gan: Mair\ndy gath, fy nghath\ntîm, isio\n' > mair.txt
    $ wordbook check 1 mair.txt
    Issue 1: 6 words.

    New words (5)
      cath  gath    mair.txt:2 "dy gath" by Mair
            nghath  mair.txt:2 "fy nghath" by Mair
      dy    dy      mair.txt:2 "dy" by Mair         or from ty
      fy    fy      mair.txt:2 "fy" by Mair         or from by, my
      isio  isio    mair.txt:3 "isio" by Mair       or from gisio
      tîm   tîm     mair.txt:3 "tîm" by Mair
    $ wordbook accept cath dy fy tîm > /dev/null
    $ wordbook dialect isio --by Mair
    isio is now a dialect spelling for Mair.
    $ printf 'Gan: Dai\ncathod, tim, isio\n' > dai.txt
    $ wordbook check 2 dai.txt
    Issue 2: 3 words.

    New words (2)
      isio  isio  dai.txt:2 "isio" by Dai  or from gisio
      tim   tim   dai.txt:2 "tim" by Dai

    Spellings that depart from earlier issues (1)
      tim  earlier tîm ×1, last in issue 1  dai.txt:2

Each query shows the likely base word, the form that was written, where it first came, and its other possible base words. Those are all that the tables allow, apart from rejected slips, so *flas* is shown with *blas* even after *plas* is accepted. The list starts empty, so the first issue's is long.

| Command | What it does |
|-|-|
| `init` | Makes the folder, with two tables to start from. |
| `check ISSUE ARTICLE...` | Prints the new words, known slips, departures and forms with two base words. Give it all of the issue's articles, since it replaces its record of that issue. `--dry-run` records nothing. |
| `sheet ISSUE ARTICLE...` | Prints `check`'s new words as a sheet to mark, and records nothing. |
| `apply SHEET` | Makes the rulings that are marked on a sheet. `--dry-run` saves nothing. |
| `accept WORD...` | Accepts base words, with their changed first letters and endings. |
| `name NAME...` | Accepts names, with their changed first letters. |
| `dialect WORD... --by COLUMNIST` | Accepts spellings in that columnist's articles alone. |
| `reject WORD... [--for CORRECTION]` | Remembers slips, which are then listed for correction and not asked about. [Some slips](#slips-that-are-refused) are refused, as is a blank correction. A new slip's correction [may be accepted as a word](#accepting-a-correction). |
| `withdraw WORD [--name \| --by COLUMNIST]` | Withdraws a ruling, and lists the recorded forms that it settled. |
| `explain FORM [--by COLUMNIST]` | Shows how a form comes from each of its base words. |
| `list` | Prints every ruling. |

An article is a plain UTF-8 file. A line such as `Gan: Mair` (or `Awdur:` or `By:`) names its columnist. All the rest of that line is the name, so put the byline on its own line. `check` refuses an article, and records nothing, if the name has more than 80 characters once its spaces and accents are tidied. A shorter run-on isn't noticed, and its words aren't checked. `--by` has no limit. Control characters in a columnist's name, other than spaces and line ends, are ignored: in bylines, `--by`, sheets, and saved rulings and issues.

An apostrophe followed by just r, n, i, u, w, m, th or ch, in either case, is a contraction wherever it stands, as in *mae'n*, *“Y Cymro”’n* or *Mae 'r*. It isn't counted or checked, but it helps to guess the next word's base. *'ma* and *'chydig* are read as *ma* and *chydig*. The rule has two limits: the word *i* straight after an opening single quote is taken for a contraction, and so is the end of *da'th* or *mla'n*, which are read as *da* and *mla*.

The ligatures that come with text from a PDF (U+FB00 to U+FB06, such as ﬀ) are read, printed and saved as their plain letters, everywhere but in file names. That includes rulings and issues that were saved with them, whose counts are added together.

A file name that's repeated in one `check` or `sheet` is read once, where it first comes. Names are compared as they're typed, so `mair.txt` and `./mair.txt` count as two articles.

An issue is a whole number, and lower numbers are earlier.

Everything is kept in ./wordbook, or in `--book FOLDER`. Volunteers edit changes.txt and endings.txt there, and [each](starter/changes.txt) [file](starter/endings.txt) explains its format. The exit code is 0 even if there are queries, 1 if something is refused or can't be read or saved, 2 for a wrong command line, and 3 if the output was lost. Giving `--for`, `--by` or `--book` twice is a wrong command line, even with the same value, and saves nothing. Other options may repeat.

Each ruling in rulings.json is read as if it had just been typed, so *Cath* edited in as a word is *cath*, and rulings that become the same are one. If two conflict, every command that reads the file refuses it and names the word, as in `it has two rulings on cath`. To mend it, open rulings.json in a text editor, find the entries for that word, which may have capitals or a ligature, and delete the one that you don't want, from its `{` to its `}`, with the comma between it and its neighbor. A ruling that couldn't have been typed, such as one on two words, is refused too: correct it or delete it. But the [slips that `reject` refuses](#slips-that-are-refused) are read as any other is.

## Marking the queries on a sheet
A long list is quicker to settle in a spreadsheet. This carries on from the example, with tabs shown as columns.

    $ printf 'Gan: Dai\nisio, tim, Fangor\nfy nghi, capel\n' > dai.txt
    $ wordbook sheet 2 dai.txt > queries.tsv
    $ cat queries.tsv
    mark  form    base    columnist  correction  uses  where              others          earlier
          capel   capel   Dai                    1     dai.txt:3 capel
          nghi    ci      Dai                    1     dai.txt:3 fy nghi
          Fangor  Fangor  Dai                    1     dai.txt:2 Fangor   Bangor, Mangor
          isio    isio    Dai                    1     dai.txt:2 isio     gisio
          tim     tim     Dai                    1     dai.txt:2 tim                      tîm ×1, last in issue 1

Cells are printed as they are, so open it as tab-separated UTF-8, with the columns as text so that none is taken for a formula. Mark the rows, correct any base word that was guessed wrongly, and save it in the same format.

    $ cut -f 1-5 marked.tsv
    mark  form    base    columnist  correction
          capel   capel   Dai
    w     nghi    ci      Dai
    n     Fangor  Bangor  Dai
    d     isio    isio    Dai
    s     tim     tim     Dai        tîm
    $ wordbook apply marked.tsv
    ci is now a word.
    Bangor is now a name.
    isio is now a dialect spelling for Dai.
    tim is now a slip for tîm.
    Unmarked rows: 1.

| Mark, in either case | What it does |
|-|-|
| `w` | Accepts the base as a word. |
| `n` | Accepts the base as a name. |
| `d` | Accepts the base as a dialect spelling for the row's columnist. Other marks ignore that cell. |
| `s` | Rejects the form itself, never its base, with the correction if there is one, which [may be accepted as a word](#accepting-a-correction). |
| none | Leaves the row for later. |

An empty base means the form as it stands. Only the first five cells are read, missing ones are empty and the heading can be left out, so a starting list can be just `w`, a tab and a word on each line. A cell may be in double quotes, with its own doubled, and spaces around it don't matter. The text is otherwise read as an article's is. The rulings are listed and withdrawn as usual, and `check` still has to be run to record the issue.

If any row is faulty, `apply` names each one with its reason, as in `marked.tsv:12`, and saves nothing. A row is faulty if:
- its mark is unknown, or it has a correction and isn't marked `s`;
- it's marked, and its form isn't one word, or a command would refuse its ruling, given the saved rulings and the rows above it;
- it's marked `w`, `n` or `d`, and with the whole sheet applied, its form wouldn't be accepted from its base. So *ffyrdd* can't be marked as coming from *ffordd*, a name's form needs its capital, and *gathau* can't be marked as coming from *cath* if any row rejects *cathau*.

## Slips that are refused
`reject` refuses these, and saves nothing. A sheet's `s` row is faulty in the same cases, given the saved rulings and the rows above it.
- A new slip whose correction is its own spelling, apart from capitals, unless the correction is an accepted name. So `name Cymru` has to come before `reject cymru --for Cymru`.
- A word that's typed with a capital and spelled as an accepted name, which would still pass. So `withdraw Caernarvon --name` has to come before `reject Caernarvon`. It can be rejected in lower case, and a name can be accepted after the slip. Either way, the name passes with its capital.

## Accepting a correction
Giving a correction accepts it, so it isn't asked about once the article is put right.

    $ wordbook reject llythr --for llythyr
    llythr is now a slip for llythyr.
    llythyr is now a word.
    $ wordbook reject gatth --for gath
    gatth is now a slip for gath.

When `reject --for` or a sheet's `s` row makes a new slip, its correction is accepted as by `accept`, if:
- it's one word that `accept` would take, so *yn ôl* and *mae'r* are only remembered;
- it has no capital letter, since a name can't be told from the start of a sentence;
- `explain` would still call it new, once the slips and the sheet's marked rulings are made. So with *cath* accepted, *gath* adds nothing. A slip's changed forms leave out its own correction, so `reject gwyneb --for wyneb` accepts *wyneb*;
- and it isn't a columnist's dialect spelling or one of its forms, which would then be the rule for everyone. Use `accept` if that's what you want.

A sheet's corrections are taken last, in the order of their rows, and each counts those accepted before it. So after *capel*, *gapel* adds nothing. They play no part in which rows are faulty.

Each correction that's accepted gets one line, after those for the other rulings and before `Unmarked rows`. Any other gets none. A dry run prints the same lines, and saves nothing. A slip and its accepted correction are saved together or not at all, and accepting one never changes or removes a ruling, or makes a command fail.

The word is then an ordinary ruling, with its changed first letters and endings, and is listed and withdrawn by itself. Withdrawing the slip leaves the word, and withdrawing the word leaves the slip. Repeating a slip does nothing, and the corrections of slips that were already saved stay as they are.

## What's proved
These hold for any rulings and any tables. They start from the forms, rows and rulings as they were read, and stop before anything is printed or written to a file. The steps before and after are [only tested](#whats-only-tested).
- **Base words.** The base words that are found for a form are exactly those that the tables turn into it. For a row with `before`, telling which letter comes next is only tested.
- **Settled words.** A word that has a ruling is never new for a writer whom the ruling is for. A form is accepted or called a slip exactly when a ruling covers one of its base words. It then comes with every accepted base word, and no other. Any other form is new, unless it's a name without its capital.
- **Two base words.** A form is picked out as having more than one base word exactly when two different accepted words give it, even if it's a slip.
- **Slips.** A form is called a slip exactly when a rejected word gives it and no other ruling overrides that, by the rules in NOTES.md. It comes with every such rejected word. A word that was itself accepted for a writer is never a slip for them. Apart from that, a rejected word always is. Any other form of an accepted word is accepted, unless that word plus its ending was rejected. A slip makes no difference to whether its correction is accepted, a slip or new, if that's a different spelling. Telling capitals and spaces from spelling is only tested.
- **New words.** A form that's new for someone who wrote it gets exactly one row in the query list, and no other form gets any. The row has just the places where the form was new. It has every base word except those that have themselves been rejected, and is filed under one of them. `sheet` and `explain` use the same code.
- **Dialect.** One columnist's dialect spellings make no difference to whether anyone else's form is accepted, a slip or new. Nor does that columnist's use of them in earlier issues change anyone else's departures.
- **Departures.** Among the earlier spellings that are like it, a form departs from the one that NOTES.md says, and earlier slips count for nothing. The count and the last issue are right, given each form's totals from the earlier issues. Adding up those totals, and telling whether two spellings are alike, are only tested.
- **Bylines.** An article is refused if a byline has a name of more than 80 characters. That `check` then stops, that a shorter name is taken, and that no other line is skipped are only tested.
- **Rulings.** A command that adds rulings keeps all those that were there, unchanged. `withdraw` removes one ruling and keeps the rest. Each form then loses just the base word that this ruling gave it. A form that it didn't give is judged as before, unless it's the withdrawn name without its capital. That the rulings added or withdrawn are those that were typed is only tested.
- **Rejecting.** Just after a word is rejected, it's a slip as it was typed, in an article with no byline. If a new slip's correction is its own spelling, that correction is then accepted as it was typed. Later rulings, even further down a sheet, can change either. That no other slip is refused is only tested.
- **Sheets.** `sheet` saves nothing. `apply` saves at most once, and never in a dry run or if a row was read as faulty. It keeps every ruling that was there, adds each one that a row marks, and adds no other but the corrections below. Each form that's marked `w`, `n` or `d` is then accepted from its row's base word, and for `d` that's for the row's columnist. Naming the faulty rows, and that a sheet with none is taken, are only tested.
- **Corrections.** A slip and its accepted correction go in one save, and accepting the correction never conflicts with, changes or removes a ruling. The only words that are added without being typed or marked as words are new slips' corrections. Each is one word with no capital, was new for every writer, and isn't a dialect spelling, though one of its forms may be spelled like one. A correction that's one word with no capital is left out only if a ruling already covers it. That needn't mean that it's accepted: it may be a slip, a name without its capital, or one columnist's dialect, and so still new for the others. Telling what's one word or a capital, that corrections come after all the other rulings, and that each counts those before it are only tested.

The proofs are about calls that finish, and don't rule out a panic or running out of memory.

## What's only tested
- **Reading:** splitting articles into words, bylines, tables, marked sheets, and what's typed in a command or edited into rulings.json. Generated tables have to be read as they were meant, and a session with any ligature has to print and save the same as one with its letters. So does one with any control character in a columnist's name, as one without. Contractions are tried after generated text, a `d` mark with generated bylines, and each command with each option given twice.
- **Choosing:** which base word heads a query, whether two spellings are alike, and which issues count as earlier.
- **Printing:** everything that's printed. After random rulings, withdrawals and earlier issues, the queries, slips, base words, departures, explanations and withdrawn forms are compared with a plain model of a few words. So are a sheet's rows, which also have to match `check`'s, and a marked sheet's faulty rows. A sheet that's applied has to print and list the same as its commands would, if it has no corrections. Which slips are refused, which corrections are accepted, and in what order, is compared with the model.
- **Saving:** that rulings and issues are read back as they were saved, that a sheet, or a slip with its correction, is saved whole or not at all, and that an issue's record has the right counts. That's tested with simulated crashes, power cuts and two commands at once.

## What's checked as it runs
A table is refused if a row has the wrong shape, changes nothing, or has a beginning or an ending that isn't letters. Commas between the words that an `after` row lists count as spaces, and nothing else in such a row is checked. A saved file is refused if it isn't in our format, has a ruling that couldn't have been typed, apart from the slips that `reject` refuses, or has two rulings that conflict.
