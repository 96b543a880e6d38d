# The plain hand, for greetings and messages. It never has to turn into anything else, so each
# character has one form. The paths are written as in alphabet.txt, and capitals reach up to -45.
#
# Inking rounds off a corner within a stroke, so the pen lifts at each sharp one.

A M0 100 L44 -45 M44 -45 L88 100 M15 54 L73 54
B M0 -45 L0 100 M0 -45 L28 -45 C78 -45 78 22 28 22 L0 22 M28 22 C90 22 90 100 30 100 L0 100
C M86 -24 C62 -64 0 -52 0 28 C0 108 62 118 88 78
D M0 -45 L0 100 M0 -45 L22 -45 C106 -45 106 100 22 100 L0 100
E M0 -45 L0 100 M0 -45 L66 -45 M0 24 L56 24 M0 100 L68 100
F M0 -45 L0 100 M0 -45 L66 -45 M0 26 L54 26
G M86 -24 C62 -64 0 -52 0 28 C0 108 56 112 88 86 M88 86 L88 36 M52 36 L88 36
H M0 -45 L0 100 M80 -45 L80 100 M0 25 L80 25
I M20 -45 L20 100 M0 -45 L40 -45 M0 100 L40 100
J M52 -45 L52 62 C52 110 6 110 0 72
K M0 -45 L0 100 M74 -45 L0 44 M24 16 L80 100
L M0 -45 L0 100 M0 100 L64 100
M M0 100 L4 -45 M4 -45 L54 76 M54 76 L104 -45 M104 -45 L108 100
N M0 100 L0 -45 M0 -45 L82 100 M82 100 L82 -45
O M49 -46 C16 -46 0 -14 0 27 C0 68 16 101 49 101 M49 -46 C82 -46 98 -14 98 27 C98 68 82 101 49 101
P M0 -45 L0 100 M0 -45 L26 -45 C88 -45 88 38 26 38 L0 38
Q M49 -46 C16 -46 0 -14 0 27 C0 68 16 101 49 101 M49 -46 C82 -46 98 -14 98 27 C98 68 82 101 49 101 M54 64 C68 92 80 112 102 120
R M0 -45 L0 100 M0 -45 L26 -45 C86 -45 86 32 26 32 L0 32 M32 32 L78 100
S M70 -28 C50 -58 4 -48 4 -10 C4 32 74 18 74 62 C74 106 18 112 0 80
T M44 -45 L44 100 M0 -45 L88 -45
U M0 -45 L0 54 C0 116 80 116 80 54 L80 -45
V M0 -45 L44 100 M44 100 L88 -45
W M0 -45 L30 100 M30 100 L62 -24 M62 -24 L94 100 M94 100 L124 -45
X M2 -45 L82 100 M80 -45 L0 100
Y M0 -45 L42 36 M84 -45 L42 36 M42 36 L42 100
Z M4 -45 L76 -45 M76 -45 L0 100 M0 100 L78 100

a M6 14 C16 -6 58 -8 58 34 L58 100 M58 44 C30 44 0 50 0 76 C0 108 48 106 58 70
b M0 -50 L0 100 M0 38 C10 -12 62 -8 62 48 C62 104 12 112 0 78
c M56 14 C40 -12 0 -2 0 50 C0 102 40 112 56 86
d M62 22 C50 -12 0 -4 0 52 C0 108 52 112 62 62 M62 -50 L62 100
e M0 48 L60 48 M60 48 C62 -16 0 -16 0 52 C0 106 42 108 58 86
f M50 -46 C34 -56 16 -48 16 -16 L16 100 M0 4 L44 4
g M62 22 C50 -12 0 -4 0 48 C0 104 52 106 62 58 M62 0 L62 108 C62 156 18 158 4 134
h M0 -50 L0 100 M0 42 C10 -8 60 -16 60 34 L60 100
i M3 0 L3 100 M3 -43 C-1 -43 -1 -37 3 -37 C7 -37 7 -43 3 -43
j M20 0 L20 118 C20 142 12 150 0 148 M20 -43 C16 -43 16 -37 20 -37 C24 -37 24 -43 20 -43
k M0 -50 L0 100 M54 0 L0 58 M18 40 L58 100
l M0 -50 L0 78 C0 96 6 101 16 99
m M0 0 L0 100 M0 40 C8 -8 50 -16 50 32 L50 100 M50 40 C58 -8 100 -16 100 32 L100 100
n M0 0 L0 100 M0 42 C10 -8 60 -16 60 34 L60 100
o M33 0 C10 0 0 24 0 50 C0 76 10 100 33 100 M33 0 C56 0 66 24 66 50 C66 76 56 100 33 100
p M0 0 L0 150 M0 38 C10 -12 62 -8 62 48 C62 104 12 112 0 78
q M62 22 C50 -12 0 -4 0 52 C0 108 52 112 62 62 M62 0 L62 150
r M0 0 L0 100 M0 42 C8 6 24 -6 42 2
s M52 12 C38 -8 4 -2 4 24 C4 54 54 44 54 76 C54 104 14 108 0 86
t M14 -30 L14 74 C14 102 32 104 46 95 M0 4 L44 4
u M0 0 L0 66 C0 116 50 108 60 58 M60 0 L60 100
v M0 0 L32 100 M32 100 L64 0
w M0 0 L24 100 M24 100 L50 12 M50 12 L76 100 M76 100 L100 0
x M0 0 L60 100 M60 0 L0 100
y M0 0 L34 96 M64 0 L28 116 C20 142 14 150 2 148
z M2 0 L56 0 M56 0 L0 100 M0 100 L58 100

0 M34 -46 C10 -46 0 -12 0 27 C0 66 10 101 34 101 M34 -46 C58 -46 68 -12 68 27 C68 66 58 101 34 101
1 M0 -16 L32 -45 M32 -45 L32 100 M2 100 L60 100
2 M2 -18 C12 -56 66 -54 66 -6 C66 26 28 58 0 100 M0 100 L70 100
3 M4 -28 C22 -58 64 -48 64 -12 C64 12 44 22 24 22 M24 22 C52 22 70 36 70 62 C70 106 18 112 0 80
4 M56 -45 L0 60 M0 60 L78 60 M56 -45 L56 100
5 M10 -45 L64 -45 M10 -45 L5 22 M5 22 C34 0 70 16 70 56 C70 106 18 112 0 82
6 M60 -40 C20 -58 0 -10 0 44 C0 84 14 101 36 101 M1 50 C12 2 70 2 70 56 C70 84 56 101 36 101
7 M0 -45 L70 -45 M70 -45 C46 0 30 48 22 100
8 M35 22 C-6 12 -4 -46 35 -46 M35 22 C76 12 74 -46 35 -46 M35 22 C-12 34 -12 101 35 101 M35 22 C82 34 82 101 35 101
9 M10 95 C50 113 70 65 70 11 C70 -29 56 -46 34 -46 M69 5 C58 53 0 53 0 -1 C0 -29 14 -46 34 -46

. M5 89 C-2 89 -2 99 5 99 C12 99 12 89 5 89
, M10 89 C4 89 4 97 10 97 C16 97 16 89 10 89 M14 94 C14 110 8 122 0 130
! M5 -45 L5 52 M5 89 C-2 89 -2 99 5 99 C12 99 12 89 5 89
? M0 -24 C12 -56 60 -52 60 -12 C60 18 28 20 28 54 M28 89 C21 89 21 99 28 99 C35 99 35 89 28 89
' M6 -50 C6 -34 4 -20 0 -8
& M94 100 L28 10 C0 -28 22 -46 40 -46 M40 -46 C66 -46 74 -10 36 18 M36 18 C-22 58 0 101 36 101 C62 101 82 76 88 36
- M0 48 L42 48
