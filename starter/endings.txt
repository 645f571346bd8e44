# Common endings. Edit this file freely. # starts a comment.
#
#   ENDING               It's added to the base word, as in llyfr, llyfrau.
#   ENDING REPLACED...   It takes the place of one of these, as in canu, canodd. A dash means
#                        that it may also just be added.

# Plurals
au
iau
ion
oedd
ydd
od

# Adjectives
ach
af    - u o i

# Verbs
odd   - u o i
wyd   - u o i
ais   - u o i
ir    - u o i
