# The built-in stroke letters. Each line has a letter, the name of one of its forms, and that form's
# strokes as an SVG path. Each M begins a stroke, which goes on by lines (L) and curves (C).
#
# A small letter runs from y = 0 down to the baseline at 100. Ascenders reach up to -50, and
# descenders down to 150. A letter's first form is its plainest.
#
# Two forms are matched a whole stroke at a time. So some forms look alike and differ only in where
# the pen lifts, which suits them to different partners.
#
# Cards that people have sent or kept are drawn from these. See "Changing the alphabet" in README.md.

a two-storey M6 14 C16 -6 58 -8 58 34 L58 100 M58 44 C30 44 0 50 0 76 C0 108 48 106 58 70
a round      M60 22 C48 -12 0 -4 0 52 C0 108 50 112 60 62 M60 0 L60 100
a italic     M20 8 C-10 34 -4 100 24 100 C42 100 56 80 60 56 M20 8 C32 -2 48 -2 60 4 M60 0 L60 100
a capital    M0 100 L35 0 M35 0 L70 100 M12 68 L58 68
a arched     M0 100 L0 42 C0 12 14 0 30 0 M30 0 C46 0 60 12 60 42 L60 100 M0 58 L60 58
a leaning    M0 100 C8 50 24 6 60 0 M60 0 L60 100 M8 62 L60 62
a curled     M4 14 C18 -8 60 -6 60 46 C60 72 52 94 34 99 M34 99 C-2 108 -14 46 60 46 M59 60 C59 80 60 94 68 100
a hooked     M8 12 C16 2 26 0 34 0 M34 0 C50 0 58 12 58 34 L58 100 M58 44 C30 44 0 50 0 76 C0 108 48 106 58 70

b small      M0 -50 L0 100 M0 38 C10 -12 60 -8 60 48 C60 104 12 112 0 78
b script     M0 -50 L0 64 C0 90 14 100 30 100 M0 36 C10 -10 60 -10 60 46 C60 82 48 100 30 100
b capital    M0 0 L0 100 M0 0 C66 -8 68 46 14 46 M14 46 C78 42 76 108 0 100
b footed     M0 -50 L0 100 M0 42 C10 -10 62 -14 62 40 C62 62 58 80 46 92 M46 92 C32 104 12 102 0 94

c small      M56 14 C40 -12 0 -2 0 50 C0 102 40 112 56 86
c broken     M24 2 C-10 16 -8 100 32 100 C42 100 52 94 58 84 M24 2 C36 -3 52 2 56 20
c capped     M30 0 C10 0 0 24 0 50 C0 76 10 100 30 100 M30 0 C42 0 52 6 56 20 M30 100 C42 100 52 94 56 80

d small      M60 22 C48 -12 0 -4 0 52 C0 108 50 112 60 62 M60 -50 L60 100
d uncial     M44 6 C16 -4 0 24 0 54 C0 84 12 100 30 100 M6 -42 C40 -22 60 10 60 52 C60 84 48 100 30 100
d capital    M0 0 L0 100 M0 0 C44 -4 64 16 64 50 C64 84 44 104 0 100
d open       M20 8 C-10 34 -4 100 24 100 C42 100 56 80 60 56 M20 8 C32 -2 48 -2 60 4 M60 -50 L60 100

e small      M26 1 C8 6 0 26 0 52 C0 106 42 108 56 86 M26 1 C62 -8 74 54 0 54
e looped     M0 54 C30 56 58 46 58 24 C58 -12 0 -10 0 52 C0 106 42 108 56 86
e uncial     M58 12 C40 -10 0 -2 0 50 C0 102 40 110 58 88 M0 50 L46 50
e capital    M0 0 L0 100 M0 0 L52 0 M0 50 L44 50 M0 100 L52 100
e script     M54 12 C36 -14 -26 10 18 42 L38 46 M38 46 C-20 40 -14 130 58 88
e italic     M3 24 C1 36 0 48 0 60 C0 108 42 108 56 86 M0 56 C28 56 58 48 58 24 C58 -8 12 -8 2 30
e barred     M26 1 C8 6 0 26 0 52 C0 106 42 108 58 86 M26 1 C48 -3 60 18 60 50 M0 50 L60 50
e tailed     M26 1 C8 6 0 26 0 52 C0 82 12 100 30 100 M26 1 C62 -8 74 54 0 54 M30 100 C42 100 52 94 58 84

f small      M54 -42 C38 -58 18 -48 18 -16 L18 100 M0 4 L48 4
f long       M62 -44 C46 -58 30 -46 30 -16 L30 116 C30 146 14 158 -2 144 M6 30 L56 30
f capital    M0 0 L0 100 M0 0 L54 0 M0 50 L42 50
f hooked     M56 -6 C34 -30 4 -20 4 20 L4 124 M-8 46 L44 46

g small      M60 22 C48 -12 0 -4 0 50 C0 106 50 108 60 60 M60 0 L60 110 C60 156 16 158 4 134
g capital    M58 12 C40 -10 0 -2 0 50 C0 104 44 110 62 86 M62 54 L62 100 M34 54 L62 54
g curled     M56 12 C40 -10 0 -2 0 50 C0 86 14 100 32 100 M30 54 L62 54 C62 86 50 100 32 100
g short      M56 6 C36 -10 0 -2 0 32 C0 72 48 70 56 32 M56 0 L56 80 C56 126 16 126 2 104
g spurred    M58 12 C40 -10 0 -2 0 50 C0 108 56 112 60 58 M60 52 L60 140 M32 52 L60 52
g open       M16 8 C-8 30 -4 100 24 100 C42 100 56 80 60 56 M16 8 C30 -4 48 -2 60 6 M60 0 L60 110 C60 156 16 158 4 134

h small      M0 -50 L0 100 M0 42 C10 -8 60 -16 60 34 L60 100
h capital    M0 0 L0 100 M60 0 L60 100 M0 50 L60 50
h tailed     M0 -50 L0 100 M0 42 C10 -10 60 -14 60 40 C60 90 58 120 34 142
h low        M0 -30 L0 100 M0 58 C10 14 58 8 58 52 L58 100

i small      M0 0 L0 100 M0 -38 L0 -36
i capital    M0 0 L0 100
i serifed    M22 0 L22 100 M0 0 L44 0 M0 100 L44 100
i script     M0 10 C10 -4 18 -2 18 16 L18 82 C18 104 30 102 40 88 M18 -38 L18 -36
i dotted     M18 0 L18 100 M18 -38 L18 -36 M0 100 L36 100 M0 0 L18 0

j small      M34 0 L34 116 C34 148 14 156 0 142 M34 -38 L34 -36
j capital    M46 0 L46 66 C46 108 6 108 0 76
j barred     M42 0 L42 68 C42 108 6 108 0 78 M14 0 L64 0

k small      M0 -50 L0 100 M54 0 L0 58 M18 40 L58 100
k capital    M0 0 L0 100 M56 0 L0 58 M18 40 L60 100
k looped     M0 -50 L0 100 M0 34 C22 -22 100 10 12 54 M12 54 C36 56 40 92 62 100

l small      M0 -50 L0 100
l script     M0 -50 L0 74 C0 104 20 106 32 90
l capital    M0 0 L0 100 M0 100 L52 100
l tall       M0 -40 L0 100 M0 100 L52 100
l long       M0 -46 L0 122
l footed     M16 -50 L16 100 M0 100 L36 100

m small      M0 0 L0 100 M0 40 C8 -8 48 -16 48 32 L48 100 M48 40 C56 -8 96 -16 96 32 L96 100
m capital    M0 100 L4 0 M4 0 L44 84 M44 84 L84 0 M84 0 L88 100
m narrow     M0 100 L0 0 M0 0 L36 60 M36 60 L72 0 M72 0 L72 100
m uncial     M10 100 C-14 50 6 -34 44 16 M44 16 L44 100 M44 16 C82 -34 102 50 78 100

n small      M0 0 L0 100 M0 42 C10 -8 60 -16 60 34 L60 100
n capital    M0 0 L0 100 M0 0 L60 100 M60 0 L60 100
n split      M0 0 L0 100 M0 38 C8 10 22 0 36 0 M36 0 C52 0 60 12 60 34 L60 100
n wavy       M0 100 L0 24 C0 -12 24 -8 32 50 C40 108 64 112 64 76 L64 0

o round      M32 0 C10 0 0 24 0 50 C0 76 10 100 32 100 M32 0 C54 0 64 24 64 50 C64 76 54 100 32 100
o slanted    M10 12 C-10 42 0 100 32 100 C40 100 48 96 54 88 M10 12 C16 4 24 0 32 0 C64 0 74 58 54 88
o left       M58 20 C44 -14 0 -2 0 50 C0 102 44 114 58 80 M58 20 C65 38 65 62 58 80
o right      M6 20 C20 -14 64 -2 64 50 C64 102 20 114 6 80 M6 20 C-1 38 -1 62 6 80
o lidded     M8 16 C-8 46 2 100 32 100 M56 16 C72 46 62 100 32 100 M8 16 C20 -5 44 -5 56 16
o cupped     M32 0 C2 0 -8 54 8 84 M32 0 C62 0 72 54 56 84 M8 84 C20 105 44 105 56 84

p small      M0 0 L0 150 M0 38 C10 -12 60 -8 60 48 C60 104 12 112 0 78
p capital    M0 0 L0 100 M0 2 C76 -14 76 70 0 58
p open       M0 0 L0 150 M0 44 C4 20 18 0 36 0 C64 0 70 66 40 92 M40 92 C28 102 12 102 0 96

q small      M60 22 C48 -12 0 -4 0 52 C0 108 50 112 60 62 M60 0 L60 150
q capital    M32 0 C10 0 0 24 0 50 C0 76 10 100 32 100 M32 0 C54 0 64 24 64 50 C64 76 54 100 32 100 M34 72 C46 96 54 116 74 120

r small      M0 0 L0 100 M0 42 C8 4 28 -8 46 6
r capital    M0 0 L0 100 M0 2 C72 -14 74 62 0 54 M24 54 L60 100
r hooked     M0 100 L0 40 C0 0 30 -8 48 10
r open       M0 0 L0 100 M0 2 C68 -14 72 50 18 54 M18 54 C40 56 42 92 62 100
r footed     M14 0 L14 100 M14 36 C22 4 40 -8 56 8 M0 100 L34 100
r flagged    M0 0 L0 100 M0 26 C10 4 24 -4 38 4
r tall       M0 0 L0 124 M0 42 C8 4 28 -8 46 6

s small      M52 12 C38 -8 4 -2 4 24 C4 54 54 44 54 76 C54 104 14 108 0 86
s narrow     M42 6 C26 -8 8 4 12 26 C16 46 30 54 32 74 C34 98 16 108 0 94
s broken     M54 12 C40 -8 4 -2 4 24 C4 40 16 45 28 50 M28 50 C40 55 54 60 54 76 C54 102 16 108 2 88

t small      M16 -30 L16 74 C16 104 36 106 50 90 M0 4 L46 4
t capital    M32 0 L32 100 M0 0 L64 0
t cross      M24 -24 L24 116 M0 20 L48 20
t hooked     M18 -24 L18 70 C18 108 48 108 56 78 M0 8 L50 8
t straight   M20 -34 L20 100 M0 4 L44 4

u small      M0 0 L0 66 C0 116 50 108 60 58 M60 0 L60 100
u capital    M0 0 L0 58 C0 88 14 100 30 100 M60 0 L60 58 C60 88 46 100 30 100
u split      M0 0 L0 66 C0 88 8 100 24 100 M24 100 C38 100 52 90 60 62 M60 0 L60 100

v small      M0 0 L32 100 M32 100 L64 0
v script     M0 0 C4 30 8 70 20 100 M20 100 C50 80 68 36 56 0
v upright    M0 0 L0 100 M0 100 C30 84 56 50 58 0

w small      M0 0 L22 100 M22 100 L46 14 M46 14 L70 100 M70 100 L92 0
w round      M0 0 L0 68 C0 116 40 108 48 60 M48 0 L48 68 C48 116 88 108 96 60 M96 0 L96 100
w script     M10 0 C-14 50 6 134 44 84 M44 84 L44 10 M44 84 C82 134 102 50 78 0
w narrow     M0 0 L0 100 M0 100 L36 40 M36 40 L72 100 M72 100 L72 0

x small      M0 0 L60 100 M60 0 L0 100
x script     M0 8 C44 -24 44 124 0 92 M66 8 C22 -24 22 124 66 92

y round      M0 0 L0 66 C0 116 50 108 60 58 M60 0 L60 110 C60 156 16 158 4 134
y small      M0 0 L34 96 M64 0 L28 116 C20 142 12 152 0 148
y capital    M0 0 L32 54 M64 0 L32 54 M32 54 L32 100
y straight   M0 0 L0 66 C0 116 50 108 60 58 M60 0 L60 150
y short      M0 0 L0 28 C0 70 48 66 56 26 M56 0 L56 76 C56 120 16 120 2 100

z small      M2 0 L56 0 M56 0 L0 100 M0 100 L58 100
z barred     M2 0 L56 0 M56 0 L0 100 M0 100 L58 100 M10 50 L48 50
