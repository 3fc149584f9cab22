# Characters that look alike. Each line is one group, with spaces between its characters.
# Write a character as itself or by its code, as in U+13A0. A character can be in only one group.
# A # starts a comment.
#
# Latin letters and digits that resemble each other, such as l, I and 1, are left apart, because
# switching keyboards doesn't mix them up. Add them if your font does.

A Ꭺ Α А    # Cherokee go, Greek alpha, Cyrillic a
B Ᏼ Β В    # Cherokee yv, Greek beta, Cyrillic ve
C Ꮯ Ϲ С    # Cherokee tli, Greek lunate sigma, Cyrillic es
D Ꭰ        # Cherokee a
E Ꭼ Ε Е    # Cherokee gv, Greek epsilon, Cyrillic ie
G Ꮐ Ᏻ      # Cherokee nah, Cherokee yu
H Ꮋ Η Н    # Cherokee mi, Greek eta, Cyrillic en
I Ꮖ Ι І    # Cherokee qua, Greek iota, Cyrillic byelorussian-ukrainian i
J Ꭻ Ј      # Cherokee gu, Cyrillic je
K Ꮶ Κ К    # Cherokee tso, Greek kappa, Cyrillic ka
L Ꮮ        # Cherokee tle
M Ꮇ Μ М    # Cherokee lu, Greek mu, Cyrillic em
N Ν        # Greek nu
O Ο О      # Greek omicron, Cyrillic o
P Ꮲ Ρ Р    # Cherokee tlv, Greek rho, Cyrillic er
R Ꭱ Ꮢ      # Cherokee e, Cherokee sv
S Ꮥ Ꮪ Ѕ    # Cherokee de, Cherokee du, Cyrillic dze
T Ꭲ Τ Т    # Cherokee i, Greek tau, Cyrillic te
V Ꮩ        # Cherokee do
W Ꮃ Ꮤ      # Cherokee la, Cherokee ta
X Χ Х      # Greek chi, Cyrillic ha
Y Ꭹ Ꮍ Υ Ү  # Cherokee gi, Cherokee mu, Greek upsilon, Cyrillic straight u
Z Ꮓ Ζ      # Cherokee no, Greek zeta
a а        # Cyrillic a
b Ꮟ        # Cherokee si
c ꮯ ϲ с    # Cherokee small tli, Greek lunate sigma, Cyrillic es
d Ꮷ        # Cherokee tsu
e е        # Cyrillic ie
h Ꮒ һ      # Cherokee ni, Cyrillic shha
i Ꭵ ꭵ і    # Cherokee v, Cherokee small v, Cyrillic byelorussian-ukrainian i
j ј        # Cyrillic je
o ο о      # Greek omicron, Cyrillic o
p р        # Cyrillic er
r ꮁ        # Cherokee small hu
s ꮪ ѕ      # Cherokee small du, Cyrillic dze
v ꮩ        # Cherokee small do
w ꮃ        # Cherokee small la
x х        # Cyrillic ha
y у        # Cyrillic u
z ꮓ        # Cherokee small no
4 Ꮞ        # Cherokee se
6 Ꮾ        # Cherokee wv
