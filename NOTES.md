# Notes

## Open questions
- **Does a dialect spelling override a slip?** Here it does, for that columnist alone. It's still a slip for everyone else.
- **Should a derived form stay settled when the table row that derived it is deleted?** Here it doesn't, since that's how a wrong row is mended. A word that has its own ruling stays settled whatever the tables say.
- **Which possible base words are shown?** For a settled form, all the accepted ones. For a new form, all that the tables allow, apart from those that are settled already.

## What must always hold
1. A word that we've settled is never asked about again, unless we withdraw its ruling.
2. A word that's really new is always asked about.
3. A form with two possible base words is shown with both.
4. A dialect spelling that we accept for one columnist never becomes the rule for anyone else.
5. Withdrawing a word withdraws exactly its derived forms. A form that another word also gives stays settled.
6. No ruling is lost or replaced behind our backs, even by a crash or by two of us working at once.
