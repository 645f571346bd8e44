# wordbook

The wordbook builds a community paper's own Welsh word list, issue by issue. Welsh words change their first letters, so a plain spelling list asks about *cath*, *gath* and *nghath* one by one. The wordbook knows that those are *forms* of one *base word*, and asks only about words that are really new. Each answer that you give is a *ruling*, and settles the word until you withdraw it. The wordbook also lists known slips, and spellings that depart from earlier issues.

Build it with `stet build`, and copy tmp/main onto your PATH as `wordbook`.

## From articles to settled words

**1. Make the wordbook.** You only do this once. It makes the folder ./wordbook, with a table of [first-letter changes](starter/changes.txt) and a table of [endings](starter/endings.txt). You can edit both, and each explains its format.

```console
$ wordbook init
Wrote changes.txt and endings.txt.
```

**2. Save each article as a plain UTF-8 file.** A line that starts with `Gan:`, `Awdur:` or `By:` names its columnist. The rest of that line is taken as the name, so put the byline on a line of its own.

```console
$ printf 'Gan: Mair\ndy gath, fy nghath\ntîm, isio, Fangor, llythr\n' > mair.txt
```

**3. Print the new words as a sheet.** Give the issue's number and all of its articles. An issue is a whole number, and lower numbers are earlier. The first issue's sheet is long, since the list starts empty. Here the tabs are shown as bars.

```console
$ wordbook sheet 1 mair.txt > queries.tsv
$ tr '\t' '|' < queries.tsv
mark|form|base|columnist|correction|uses|where|others|earlier
|gath|cath|Mair||1|mair.txt:2 dy gath||
|nghath|cath|Mair||1|mair.txt:2 fy nghath||
|dy|dy|Mair||1|mair.txt:2 dy|ty|
|Fangor|Fangor|Mair||1|mair.txt:3 Fangor|Bangor, Mangor|
|fy|fy|Mair||1|mair.txt:2 fy|by, my|
|isio|isio|Mair||1|mair.txt:3 isio|gisio|
|llythr|llythr|Mair||1|mair.txt:3 llythr||
|tîm|tîm|Mair||1|mair.txt:3 tîm||
```

Each row has a form as it was written, and its likely base word. The `others` column has its other possible base words, and `earlier` has any spelling from an earlier issue that it departs from.

**4. Mark the sheet in a spreadsheet.** Open it as tab-separated UTF-8, with the columns as text so that no cell is taken for a formula. Mark each row, correct any base word that was guessed wrongly, and save the sheet in the same format.

| Mark | What it does |
|-|-|
| `w` | It accepts the base as a word, with its changed first letters and endings. |
| `n` | It accepts the base as a name, with its changed first letters. |
| `d` | It accepts the base as a dialect spelling, for the row's columnist alone. |
| `s` | It rejects the form itself as a slip. A correction, if you give one, is [usually accepted as a word](#corrections). |
| none | It leaves the row for later. |

This command stands in for the spreadsheet. It corrects the base of *Fangor*, and leaves *nghath* unmarked, since accepting *cath* settles it too.

```console
$ tr '|' '\t' > marked.tsv <<'END'
mark | form   | base   | columnist | correction
w    | gath   | cath   | Mair
     | nghath | cath   | Mair
w    | dy     | dy     | Mair
n    | Fangor | Bangor | Mair
w    | fy     | fy     | Mair
d    | isio   | isio   | Mair
s    | llythr | llythr | Mair      | llythyr
w    | tîm    | tîm    | Mair
END
```

**5. Apply the sheet.** If any row is [faulty](#marked-sheets), `apply` names each one with its line and its reason, and saves nothing.

```console
$ wordbook apply marked.tsv
cath is now a word.
dy is now a word.
Bangor is now a name.
fy is now a word.
isio is now a dialect spelling for Mair.
llythr is now a slip for llythyr.
tîm is now a word.
llythyr is now a word.
Unmarked rows: 1.
```

**6. Check the issue.** This lists what's left to ask or to correct, and records the issue's spellings. Give it all of the articles each time, since it replaces its record of that issue.

```console
$ wordbook check 1 mair.txt
Issue 1: 8 words.

No new words.

Slips to correct (1)
  llythr  a slip for llythyr  mair.txt:3
```

Next month, *cathod* passes as a form of *cath*. But *isio* was accepted only for Mair, and *tim* departs from *tîm*. A few words like these are quicker to settle by command than on a sheet.

```console
$ printf 'Gan: Dai\ncathod, tim, isio\n' > dai.txt
$ wordbook check 2 dai.txt
Issue 2: 3 words.

New words (2)
  isio  isio  dai.txt:2 "isio" by Dai  or from gisio
  tim   tim   dai.txt:2 "tim" by Dai

Spellings that depart from earlier issues (1)
  tim  earlier tîm ×1, last in issue 1  dai.txt:2
$ wordbook dialect isio --by Dai
isio is now a dialect spelling for Dai.
$ wordbook reject tim --for tîm
tim is now a slip for tîm.
```

## Commands

| Command | What it does |
|-|-|
| `init` | It makes the folder and its two tables. |
| `sheet ISSUE ARTICLE...` | It prints the new words as a sheet, and records nothing. |
| `apply SHEET` | It makes the marked rulings. With `--dry-run`, it saves nothing. |
| `check ISSUE ARTICLE...` | It prints the new words, slips, departures and forms with two base words. It records the issue, unless you give `--dry-run`. |
| `accept WORD...` | It accepts base words, as `w` does. |
| `name NAME...` | It accepts names, as `n` does. |
| `dialect WORD... --by COLUMNIST` | It accepts a columnist's spellings, as `d` does. |
| `reject WORD... [--for CORRECTION]` | It remembers slips, as `s` does. |
| `withdraw WORD [--name \| --by COLUMNIST]` | It withdraws a ruling, and lists the recorded forms that the ruling settled. |
| `explain FORM [--by COLUMNIST]` | It shows how a form comes from each of its base words. |
| `list` | It prints every ruling. |

Add `--book FOLDER` to use a folder other than ./wordbook. The exit code is 0 even if there are queries. It's 1 if something is refused or can't be read or saved, 2 for a wrong command line, and 3 if the output was lost.

## What's proved
These hold for any rulings and tables. They start from the forms, rows and rulings as they were read, and stop before anything is printed or written to a file. They're about calls that finish, so they don't rule out a panic or running out of memory.

- **Base words.** The base words that are found for a form are exactly those that the tables turn into it. A form is picked out as having more than one exactly when two different accepted words give it.
- **Settled words.** A form is accepted or called a slip exactly when a ruling for its writer covers one of its base words, and it comes with every accepted base word and no other. Any other form is new, unless it's a name without its capital.
- **New words.** Each new form gets exactly one row among the queries, and no other form gets any. The row has just the places where the form was new, and every base word that hasn't itself been rejected.
- **Slips.** A form is called a slip exactly when a rejected word gives it and no other ruling overrides that, by the rules in NOTES.md. A word that was itself accepted for a writer is never a slip for them, and otherwise a rejected word always is. Nobody is told to correct a slip's changed form to itself.
- **Dialect.** One columnist's dialect spellings never change whether anyone else's form is accepted, a slip or new. Nor does that columnist's use of them in earlier issues change anyone else's departures.
- **Departures.** Given the earlier spellings that are like a form, and their totals, it departs from the one that NOTES.md says.
- **Making rulings.** A command or a sheet keeps every ruling that was there, makes each one that it asks for, and adds no others but new slips' corrections. It saves at most once. Each form that's marked `w`, `n` or `d` is then accepted from its row's base word. `sheet` saves nothing, and nor does a dry run, or a sheet with a row that was read as faulty.
- **Corrections.** A new slip's correction is added as a word only if it's one word with no capital, was new for every writer, and isn't a dialect spelling. No such correction is left new for everyone.
- **Withdrawing.** `withdraw` removes one ruling and keeps the rest. Each form loses just the base word that this ruling gave it. A form that the ruling didn't give is judged as before, unless it's the withdrawn name without its capital.
- **Bylines.** An article is refused if a byline's name has more than 80 characters.

## What's only tested
- **Reading** articles, bylines, tables, sheets, commands and saved files is only tested, often on generated text. That includes telling what's one word, a capital or the next letter, and which ruling a command or a row means.
- **Choosing** is only tested: which base word heads a query, which spellings are alike, which issues are earlier, and the order in which corrections are accepted.
- **Refusing** is mostly tested. The tests show that a sound sheet, slip or byline is taken, that each faulty row is named, and that `check` stops at a refused article.
- **Printing** is only tested. After random rulings, withdrawals and issues, the reports, sheets, explanations and refusals are compared with a plain model of a few words.
- **Saving** is tested with simulated crashes, power cuts and two commands at once. Rulings have to be saved whole or not at all, and an issue's counts have to be recorded and added up correctly.

Run `stet prove` for the proofs, and `stet test --scripts` for the tests, which run the example above. The tests of whole commands are in src/scenes, by topic.

## Fine points
NOTES.md has the rules that are finer still.

### Marked sheets
A mark may be in either case, and an empty base means the form as it stands. Only the first five cells are read, and the heading and empty cells at the end can be left out. So a starting list can be just `w`, a tab and a word on each line.

A row is faulty in these cases:
- Its mark is unknown, or it has a correction and isn't marked `s`.
- It's marked, and its form isn't one word, or a command would refuse its ruling after the rows above it.
- It's marked `w`, `n` or `d`, but with the whole sheet applied, its form wouldn't be accepted from its base. So *ffyrdd* can't be marked as coming from *ffordd*, and a name's form needs its capital.

### Slips that are refused
- A slip's correction can't be blank.
- A new slip can't have its own spelling as its correction, whatever the capitals, unless the correction is an accepted name. So `name Cymru` has to come before `reject cymru --for Cymru`.
- An accepted name can't be rejected with its capital, since it would still pass. So `withdraw Caernarvon --name` has to come before `reject Caernarvon`.

### Corrections
A new slip's correction is accepted as a word, so that it isn't asked about once the article is put right. It's only remembered with the slip in these cases:
- It isn't one word that `accept` would take, as with *yn ôl* and *mae'r*.
- It has a capital anywhere, since a name can't be told from the start of a sentence.
- It's no longer new once the other rulings are made, as with *gath* when *cath* is accepted.
- It's any columnist's dialect spelling or one of its forms, which would then be the rule for everyone.

The accepted word is an ordinary ruling. Withdrawing the slip leaves the word, and withdrawing the word leaves the slip.

### Articles
An apostrophe followed by just r, n, i, u, w, m, th or ch is a contraction wherever it stands, as in *mae'n*. It isn't counted or checked, but it helps to guess the next word's base. So *da'th* is read as *da*, and the word *i* is missed straight after an opening single quote.

An article is refused, and nothing is recorded, if its byline's name has more than 80 characters. A shorter run-on isn't noticed, and its words aren't checked.

The ligatures that come with text from a PDF, such as ﬀ, are read as their plain letters. Control characters in a columnist's name are ignored.

### Files that you edit
A table is refused if a row has the wrong shape, changes nothing, or has a beginning or an ending that isn't letters.

Each ruling in rulings.json is read as if it had just been typed, so *Cath* edited in as a word is *cath*, and rulings that become the same are one. The file is refused if it isn't in our format, if a ruling couldn't have been typed, or if two conflict, as in `it has two rulings on cath`. To mend it, find that word's entries, which may have capitals or a ligature. Delete the one that you don't want, from its `{` to its `}`, with the comma between it and its neighbor.
