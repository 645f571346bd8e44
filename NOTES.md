# Notes

## Open questions
None.

## What must always hold
1. A word that we've settled is never asked about again, unless we withdraw its ruling. A settled form never gets a row among the new words. Offering its spelling as a base word isn't asking about it.
2. A word that's really new is always asked about.
3. A form with two possible base words is shown with both. For a new form, that holds whatever we've ruled about other words.
4. A dialect spelling that we accept for one columnist never becomes the rule for anyone else.
5. Withdrawing a word withdraws exactly its derived forms. A form that another word also gives stays settled.
6. No ruling is lost or replaced behind our backs, whether by a sheet, an accepted correction, a ligature that it was saved with, a crash or two of us working at once. A sheet, or a slip with its accepted correction, is saved whole or not at all, and accepting a correction never makes a command fail.
7. A rejected slip is never offered as a base word.
8. Rejecting one word never makes a slip of a different spelling that an accepted word gives, except by way of the rejected spelling. Nor do a slip's changed forms ever include its own correction.
9. A sheet has exactly the forms and base words that `check` asks about.
10. Once a sheet is applied, every form marked `w`, `n` or `d` is accepted, and for a printed row marked `d`, that's for its article's columnist. No ruling is made that a mark didn't ask for. An `s` that makes a new slip also asks for its correction, on README.md's terms.
11. No more than 80 characters of a line go unchecked as a columnist's name.
12. A ligature never changes an answer.
13. A command never drops one of two values that we gave for an option.

## Other rules
Reading
- Case, curly apostrophes, hidden hyphens, the kind of space and the way that an accent was typed don't matter, except that a name needs a capital. Accents do matter.
- Ligatures are U+FB00 to U+FB06. They're read, printed and saved as plain letters everywhere but in file names.
- Lines in articles, sheets and tables may end with LF, CR LF, CR, or a word processor's line, paragraph or page break.
- Apart from a contraction at its end, the apostrophes and hyphens inside a word are part of it, so *Ty'n-y-coed* is one word. An apostrophe at its start isn't, so *'ma* is read as *ma*.
- A contraction may be in either case. One that follows a number, an address, punctuation or a space is quoted by itself as the word before, as in "'i chath".
- Bylines, words with digits, web addresses (with `://` or `www.`) and mail addresses (with `@`) aren't checked. A word that touches an address is, unless it could be part of it, as it could after a full stop or in a web address's path.
- A file name that's repeated in one `check` or `sheet` is read once, where it first comes. Names are compared as they're typed, so `mair.txt` and `./mair.txt` are two articles.
- Giving `--for`, `--by` or `--book` twice is a wrong command line, even with the same value. Other options may repeat.

Columnists
- A byline covers its whole file, and a file that names two columnists is refused.
- Wherever a columnist's name is read, its case and spacing don't matter, and a byte that isn't UTF-8 is read as U+FFFD. Its control characters are ignored, apart from those that are spaces or line ends. A typed name or a byline that has nothing else is blank.
- A byline's 80 characters are counted once its spaces and accents are tidied. `--by` has no limit.

Forms
- A form has at most one ending and then one change. At least two of the base word's characters come before the ending, and a change never replaces the whole word. Names and slips take changes, but no endings.
- A change never splits or makes a letter such as ch, dd or ll, so *ffa* isn't a form of *bfa*.
- Grammar isn't checked, so a changed form is accepted after any word. In a table's `after` row, commas count as spaces, and nothing else is checked.
- A new form's base words include one that's spelled like a settled form. They leave out a rejected word even if a name or a dialect spelling is spelled the same. One that's spelled like an accepted name is offered as an ordinary word, in lower case.
- A new form goes under the base word that explains the most new forms. Ties go to one that the word before suggests, then to one that's itself a new form in the issue, and then to the tables' order. Settled forms count for nothing.
- Deleting a table row reopens the forms that only it gave. A word that has its own ruling stays settled whatever the tables say.

Rulings
- Changing a ruling, a name's capitals or a slip's correction takes a withdrawal first. Repeating one does nothing, and accepts no correction, though a slip that's typed as an accepted name is refused even then. If one word in a command is refused, none is saved.
- A word and a name can share a spelling, as *haf* and *Haf* do. So can a slip and a name, if the slip is typed in lower case or comes first, and the name then passes with its capital. A name in lower case is listed as a slip if no other ruling covers it.

Slips
- A rejected form is a slip even if the tables derive it from an accepted word, and its row among the slips names no base word.
- A slip gives way to a ruling that accepts the very form, and to a name or a dialect spelling that's spelled as the slip is. A dialect spelling overrides it for that columnist alone.
- A slip's changed form is accepted if any accepted word, name or dialect spelling gives it for that writer, unless that word plus its ending is itself rejected. So *flaen* is a form of *blaen* even if *mlaen* is rejected, but if *cathau* is rejected, *gathau* is a slip.
- A changed form that's a slip is shown with every slip and accepted word that gives it, as *gathau* is with *cathau* and *cath*. Any slip that two accepted words give is also listed among the forms with more than one base word.
- A slip has no say on a changed form that's its correction, so `reject gwyneb --for wyneb` accepts *wyneb*. Nor does it then count as a rejected spelling on the way from an accepted word. Another slip may still give that form.

Corrections
- A correction is blank if it has only spaces and hidden characters.
- Capitals and surrounding spaces don't make a correction another spelling. But a space around one that's typed after `--for` keeps it from being accepted, since `accept` wouldn't take that.
- A correction is an accepted name if it has a capital and is spelled as one. A name's changed form isn't, so `reject gymru --for Gymru` is refused even after `name Cymru`.
- A correction is accepted even if one of its own forms is spelled like a dialect spelling, as *bo* gives *fo*.
- Corrections are taken after all the other rulings, in order, and each counts those accepted before it. So after *capel*, *gapel* adds nothing. Each that's accepted gets one line, after the other rulings' and before `Unmarked rows`, even in a dry run. They play no part in which rows are faulty.

Sheets
- Cells are printed as they are, except that a control character, such as a tab in a file's name, is printed as U+FFFD. So a row is always one line of nine cells.
- A sheet's text is read as an article's is. A tab always ends a cell and a line end always ends a row, even between quotes. A cell is quoted only if it starts and ends with a double quote and all those between are doubled. Spaces around it or just inside its quotes don't matter.
- Only line 1 can be the heading, and its `mark` is in lower case. A line whose first five cells are empty is skipped, and isn't counted as an unmarked row. Only a `d` mark reads the columnist.
- Faulty rows are named in order, each with one reason. A row that's faulty only because its form wouldn't be accepted from its base still counts when the other rows are judged. Any other faulty row counts for nothing.

Departures
- Two spellings are alike if they differ only in accents, hyphens, apostrophes, a doubled n or r, or a last f. A new form is also like a word that's one character away, if both have at least six. That goes for its possible base words too, except those that it adds an ending to: typos aren't looked for behind an ending.
- A new form departs from a spelling that's like it or one of its possible base words, and that earlier issues used more often than either. It's still asked about. Two forms of one possible base word never depart from each other.
- An accepted word departs only if no earlier issue used it, and only from an accepted spelling. A columnist's own dialect spelling never departs.
- Only the commonest earlier spelling is shown, and a tie goes to the first in Unicode order, in lower case. An accepted name is shown as it's written, unless that very spelling is also an accepted word. Any other is shown in lower case, even a name's changed form, such as *fangor*.
- Earlier issues are judged by today's rulings. Slips and other columnists' dialect spellings are no precedent, and an accepted form counts as a use of each of its base words. If one of those is a dialect spelling, they all count for that columnist alone.

Saved books
- In rulings.json, a name is read from its `name` alone, whatever its `word` says, and a columnist from their `name`, whatever their `key` says. The file is tidied when a ruling is next saved or withdrawn.
- A saved slip is kept even if `reject` would now refuse it, as when its correction is its own spelling. It's reported as any slip is, can be repeated, and conflicts with accepting that word. A saved correction that's blank is read as none.
- If a saved columnist's name has nothing but control characters, each is read as U+FFFD, which keeps their rulings.
- A saved issue's counts are added together where its forms or columnists are now read as the same.
