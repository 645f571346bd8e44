# How a word's first letters change. Edit this file freely. # starts a comment.
#
#   KIND FROM TO                     FROM becomes TO. A dash means no letters.
#   KIND FROM TO before LETTER...    The same, but only before one of these letters.
#   KIND after WORD...               Words that cause this kind of change. They help to guess
#                                    a new form's base word, and never rule one out.

soft      p   b
soft      t   d
soft      c   g
soft      b   f
soft      d   dd
soft      m   f
soft      ll  l
soft      rh  r
soft      g   -    before a e i o u w y l r
soft      after am ar at dan dros drwy trwy gan heb hyd i o wrth dy dau dwy ddau ddwy neu pa rhy

nasal     p   mh
nasal     t   nh
nasal     c   ngh
nasal     b   m
nasal     d   n
nasal     g   ng
nasal     after fy ym yng

aspirate  p   ph
aspirate  t   th
aspirate  c   ch
aspirate  after a â ei 'i gyda tua na tri chwe

h         -   h    before a e i o u w y
h         after ei ein eu 'i 'u
