# The endings that a noun can have: a plural, then a possessive, then a case.
# Each row is  name | ending | notes.  A # begins a comment.
#
# In an ending, A is a or e, I is ı, i, u or ü, D is d or t, and C is c or ç.
# A letter in parentheses comes only between two vowels, or two consonants.

[plural]
plural         | lAr

[possessive]
my             | (I)m
your           | (I)n
his, her, its  | (s)I   | takes n
our            | (I)mIz
your (plural)  | (I)nIz
their          | lArI   | takes n, not after plural

[case]
# The note is the ending's form after a possessive that takes n.
accusative     | (y)I   | nI
dative         | (y)A   | nA
locative       | DA     | nDA
ablative       | DAn    | nDAn
genitive       | (n)In
instrumental   | (y)lA
