a a: leaning leaning 66, arched leaning 67, leaning arched 67
a b: italic footed 46, hooked capital 52, round capital 58
b b: capital capital 100, script capital 100, capital script 100
a c: curled broken 64, two-storey broken 65, curled small 70
b c: script broken 75, script small 83, small broken 84
c c: broken capped 90, capped broken 90, broken broken 93
a d: round capital 44, leaning capital 54, italic capital 56
b d: footed open 58, script small 74, capital small 77
c d: small capital 52, broken capital 72, broken uncial 72
d d: uncial uncial 56, uncial capital 66, capital uncial 66
a e: two-storey italic 18, curled small 27, leaning capital 62
b e: capital script 48, script small 75, script italic 81
c e: broken italic 68, capped script 79, small small 82
d e: capital uncial 54, uncial small 67, uncial tailed 73
e e: barred barred 46, italic italic 61, italic barred 65
a f: leaning capital 59, arched capital 66, capital capital 68
b f: capital capital 96, small capital 100, script capital 100
c f: capped capital 86, broken capital 90, small capital 91
d f: capital capital 91, capital hooked 93, small capital 94
e f: capital small 80, barred hooked 80, uncial hooked 84
f f: long long 29, long hooked 77, hooked long 77
a g: arched capital 68, curled capital 71, round curled 72
b g: small spurred 40, footed open 58, capital capital 66
c g: capped short 80, small curled 83, capped curled 83
d g: capital capital 43, capital curled 68, uncial curled 68
e g: script curled 64, uncial capital 67, capital capital 74
f g: hooked short 60, small small 75, small short 75
g g: curled short 52, short curled 52, curled curled 63
a h: arched capital 42, italic low 50, leaning capital 54
b h: capital capital 74, script capital 99, capital low 100
c h: broken low 88, broken tailed 89, broken small 91
d h: capital capital 70, open low 73, open small 76
e h: capital capital 58, barred capital 77, small low 81
f h: capital capital 57, hooked capital 84, capital low 91
g h: spurred low 68, spurred tailed 73, open small 73
h h: capital capital 0, capital low 66, low capital 66
a i: leaning capital 73, round capital 77, hooked capital 78
b i: capital capital 80, script capital 87, small capital 89
c i: capped serifed 68, capped dotted 68, capped capital 70
d i: capital capital 73, uncial capital 87, capital dotted 88
e i: capital serifed 62, capital capital 66, tailed capital 77
f i: capital capital 58, capital dotted 67, capital serifed 71
g i: curled capital 81, curled script 84, curled dotted 85
h i: capital capital 71, low capital 74, small capital 85
i i: capital capital 0, serifed serifed 0, small capital 17
a j: leaning barred 66, arched capital 76, leaning capital 78
b j: small small 87, script small 91, capital capital 95
c j: small capital 53, small barred 63, capped capital 63
d j: uncial capital 81, uncial barred 83, small small 89
e j: uncial capital 64, uncial barred 78, capital capital 79
f j: small small 47, hooked capital 50, hooked small 60
g j: curled capital 66, curled barred 72, capital capital 83
h j: low small 82, small small 83, low capital 86
i j: serifed barred 54, dotted barred 69, capital capital 70
j j: capital capital 85, capital barred 90, barred capital 90
a k: hooked looped 65, leaning capital 72, round capital 74
b k: capital capital 100, capital looped 100, capital small 100
c k: capped capital 95, broken capital 98, broken looped 100
d k: open looped 88, capital capital 97, small looped 99
e k: capital capital 92, script looped 92, tailed capital 98
f k: capital capital 89, capital small 97, long small 99
g k: short small 81, short looped 83, spurred small 84
h k: capital capital 76, capital small 85, capital looped 95
i k: capital capital 72, capital small 84, script capital 86
j k: small small 72, small looped 82, small capital 82
k k: capital capital 95, small small 96, small capital 100
a l: italic capital 73, hooked capital 74, leaning capital 74
b l: capital long 93, capital capital 94, capital tall 97
c l: broken footed 81, capped capital 83, small long 83
d l: open capital 84, capital long 87, capital capital 88
e l: capital capital 81, capital long 81, capital footed 83
f l: long long 66, capital long 71, long footed 73
g l: short tall 75, capital small 89, capital tall 91
h l: capital tall 77, capital capital 78, capital long 82
i l: capital long 37, capital capital 49, small capital 53
j l: small tall 53, capital capital 59, small small 64
k l: capital long 81, capital capital 87, capital tall 88
l l: long long 30, capital long 67, long capital 67
a m: capital capital 66, arched narrow 71, leaning capital 76
b m: capital narrow 79, capital uncial 90, small uncial 95
c m: broken uncial 86, capped narrow 94, small uncial 94
d m: uncial uncial 79, capital narrow 80, capital uncial 85
e m: barred uncial 85, small uncial 87, capital narrow 92
f m: capital narrow 88, capital uncial 96, capital capital 97
g m: curled uncial 85, capital uncial 91, short uncial 94
h m: capital narrow 62, low capital 70, small narrow 87
i m: capital narrow 86, capital uncial 90, capital capital 92
j m: capital uncial 83, barred uncial 91, small uncial 98
k m: capital capital 63, small capital 67, looped narrow 76
l m: capital narrow 90, capital uncial 92, long narrow 93
m m: narrow narrow 60, uncial capital 69, capital uncial 71
a n: italic small 34, round small 61, leaning split 62
b n: capital capital 76, capital split 79, script split 86
c n: capped split 75, small split 91, capped small 96
d n: open small 69, capital capital 74, uncial split 81
e n: tailed split 73, capital capital 86, barred small 89
f n: capital capital 88, capital small 91, hooked small 100
g n: open small 78, capital split 79, short small 84
h n: capital split 57, capital capital 58, low capital 70
i n: capital small 73, dotted split 81, capital capital 82
j n: capital small 84, capital split 86, small small 90
k n: capital capital 59, small capital 68, capital split 76
l n: long small 84, script split 86, capital capital 87
m n: narrow capital 57, narrow split 60, uncial capital 65
n n: capital capital 0, wavy wavy 0, split split 56
a o: round right 27, leaning lidded 52, two-storey slanted 53
b o: small left 59, capital left 67, script lidded 70
c o: small right 45, broken right 62, capped slanted 64
d o: uncial round 40, capital left 42, small right 58
e o: uncial right 44, italic slanted 53, tailed left 71
f o: capital cupped 82, capital round 85, hooked lidded 86
g o: capital right 37, curled lidded 60, curled left 66
h o: low lidded 70, capital round 71, capital cupped 79
i o: capital right 78, capital round 78, dotted lidded 80
j o: barred cupped 79, capital cupped 79, capital round 81
k o: capital cupped 77, capital round 78, capital left 89
l o: capital lidded 76, tall lidded 81, footed lidded 81
m o: uncial lidded 69, uncial slanted 72, narrow cupped 79
n o: split lidded 61, capital round 71, capital lidded 73
o o: round round 0, slanted slanted 0, left right 0
a p: italic open 34, hooked capital 45, leaning capital 58
b p: capital capital 99, small small 100, script small 100
c p: small small 76, small capital 79, broken capital 83
d p: small small 0, open small 46, small capital 53
e p: script capital 70, uncial capital 74, small capital 75
f p: capital capital 85, hooked capital 97, capital small 100
g p: capital capital 64, open open 66, spurred small 78
h p: capital capital 59, low capital 94, capital small 97
i p: capital capital 66, dotted capital 83, script capital 83
j p: capital capital 71, small capital 76, barred capital 90
k p: capital capital 92, small small 99, looped small 100
l p: long capital 76, small small 77, capital capital 82
m p: narrow capital 88, uncial small 95, uncial capital 97
n p: capital capital 82, small capital 94, capital small 97
o p: left capital 66, left small 70, lidded capital 71
p p: capital capital 89, small capital 100, capital small 100
a q: arched capital 66, capital capital 69, round capital 71
b q: small small 0, capital small 79, script capital 85
c q: capped capital 78, small capital 78, capped small 100
d q: uncial capital 47, capital small 63, capital capital 74
e q: tailed capital 70, uncial capital 79, barred capital 81
f q: capital capital 90, hooked capital 94, capital small 97
g q: curled capital 65, short capital 91, curled small 92
h q: low small 62, tailed small 66, capital capital 81
i q: script capital 80, serifed capital 85, dotted capital 87
j q: capital capital 90, barred capital 96, small capital 98
k q: looped small 73, small small 77, capital capital 93
l q: small small 77, footed small 86, capital capital 89
m q: uncial capital 69, narrow capital 74, uncial small 92
n q: capital capital 69, split capital 77, small small 77
o q: round capital 36, left capital 55, right capital 64
p q: small small 70, capital small 73, capital capital 81
q q: capital capital 51, small capital 88, capital small 88
a r: hooked capital 49, italic open 68, round capital 70
b r: capital flagged 95, script tall 96, small tall 97
c r: capped footed 79, capped flagged 83, broken footed 87
d r: uncial tall 82, small capital 84, open open 85
e r: script open 70, capital flagged 83, barred open 83
f r: capital flagged 76, capital tall 80, capital hooked 82
g r: short hooked 64, capital capital 77, curled hooked 89
h r: capital capital 73, capital flagged 78, capital footed 79
i r: capital flagged 51, small flagged 55, serifed footed 57
j r: capital hooked 14, barred hooked 30, barred footed 47
k r: capital flagged 88, small tall 92, capital footed 92
l r: long tall 61, tall tall 66, capital flagged 68
m r: narrow capital 62, narrow flagged 90, uncial small 94
n r: capital capital 62, capital open 68, split capital 83
o r: left capital 75, cupped flagged 75, lidded hooked 76
p r: capital flagged 83, capital tall 86, capital hooked 90
q r: small capital 80, capital footed 80, capital tall 82
r r: flagged flagged 71, footed flagged 72, flagged footed 72
a s: capital narrow 83, capital small 84, arched narrow 86
b s: capital broken 78, capital narrow 86, script narrow 97
c s: small small 69, small narrow 71, capped broken 73
d s: uncial small 78, uncial narrow 85, capital narrow 93
e s: script broken 54, uncial small 75, uncial narrow 77
f s: hooked narrow 70, capital narrow 80, long narrow 80
g s: curled broken 60, short broken 74, capital broken 80
h s: capital narrow 88, low narrow 91, capital small 99
i s: script narrow 54, capital narrow 63, small narrow 65
j s: barred narrow 64, capital narrow 72, barred broken 80
k s: capital broken 80, capital narrow 88, small broken 89
l s: script narrow 71, capital narrow 73, long narrow 74
m s: uncial narrow 96, uncial broken 98, narrow narrow 99
n s: small narrow 89, split broken 91, capital narrow 96
o s: cupped broken 68, round small 79, lidded broken 83
p s: capital narrow 85, capital small 95, small narrow 97
q s: capital narrow 89, capital small 92, small narrow 96
r s: hooked narrow 54, flagged narrow 60, footed narrow 62
s s: broken broken 4, narrow narrow 6, small narrow 30
a t: curled hooked 67, capital capital 67, capital straight 67
b t: script hooked 87, footed hooked 89, small hooked 95
c t: capped cross 73, capped capital 74, capped straight 75
d t: uncial small 85, capital small 87, capital cross 92
e t: capital capital 71, capital cross 76, capital straight 77
f t: hooked cross 72, long cross 73, capital cross 75
g t: short straight 85, capital straight 88, curled capital 90
h t: low hooked 77, tailed hooked 81, capital straight 84
i t: dotted capital 26, capital capital 29, capital cross 32
j t: small straight 68, small cross 74, capital straight 74
k t: capital cross 81, small straight 84, small small 90
l t: long cross 33, footed capital 39, footed cross 41
m t: uncial hooked 92, uncial capital 93, uncial cross 94
n t: small hooked 79, split hooked 85, capital small 86
o t: cupped cross 75, cupped small 79, slanted hooked 81
p t: capital cross 84, capital capital 87, capital straight 88
q t: capital cross 75, capital straight 77, small straight 81
r t: flagged cross 55, flagged capital 59, footed capital 61
s t: narrow capital 62, narrow small 62, narrow cross 64
t t: cross cross 34, capital cross 43, cross capital 43
a u: arched capital 27, leaning capital 60, capital capital 65
b u: footed small 65, script capital 75, script split 82
c u: capped capital 73, small capital 77, broken capital 81
d u: uncial capital 52, capital capital 56, uncial split 67
e u: capital small 78, capital capital 78, tailed small 80
f u: hooked capital 74, capital capital 75, capital split 75
g u: curled capital 62, capital capital 70, curled small 86
h u: low small 37, small small 55, capital split 58
i u: capital small 73, capital capital 78, dotted capital 88
j u: capital small 95, small small 95, capital capital 95
k u: capital split 67, capital small 75, small split 82
l u: capital capital 75, capital small 81, tall capital 81
m u: narrow split 71, small small 73, uncial capital 73
n u: small small 0, split small 47, capital split 65
o u: round capital 40, cupped capital 48, right split 67
p u: open small 64, capital small 64, capital capital 65
q u: capital capital 65, capital small 87, small capital 93
r u: hooked capital 60, small split 66, footed split 66
s u: narrow capital 79, small capital 86, narrow small 89
t u: cross split 82, straight split 83, capital split 84
u u: capital capital 56, split split 65, small small 97
a v: capital small 25, leaning upright 26, leaning script 37
b v: script small 92, capital small 94, capital upright 99
c v: capped script 69, small script 74, broken script 75
d v: uncial script 62, capital small 78, capital script 79
e v: tailed script 75, uncial script 77, small script 77
f v: capital small 74, hooked upright 76, hooked small 80
g v: curled script 64, capital script 70, short script 92
h v: capital small 61, capital script 63, capital upright 64
i v: capital upright 66, capital script 69, capital small 70
j v: barred small 80, barred upright 80, capital script 80
k v: capital small 56, capital script 61, small small 72
l v: capital small 71, tall small 73, long upright 78
m v: uncial script 77, narrow script 80, capital upright 82
n v: split small 50, split script 56, split upright 64
o v: cupped small 54, round script 55, lidded upright 71
p v: capital small 83, capital upright 89, small upright 100
q v: capital script 64, small upright 89, small small 99
r v: hooked script 63, flagged small 63, footed small 63
s v: narrow small 77, narrow script 79, narrow upright 79
t v: straight small 67, capital small 76, cross small 77
u v: capital script 60, capital small 63, split small 68
v v: small script 58, script small 58, script script 63
a w: arched script 59, capital narrow 74, arched small 74
b w: capital small 86, script round 87, script script 87
c w: small script 91, capped script 95, capped narrow 97
d w: uncial script 70, capital script 84, capital narrow 85
e w: capital narrow 92, tailed narrow 93, uncial script 93
f w: capital narrow 88, hooked script 93, capital script 96
g w: curled script 84, capital script 89, capital narrow 100
h w: capital narrow 66, capital small 76, low round 81
i w: capital narrow 86, capital script 91, serifed script 95
j w: barred small 99, capital narrow 99, barred script 100
k w: capital narrow 70, capital small 80, small narrow 80
l w: capital narrow 91, long narrow 95, capital script 95
m w: small round 0, narrow narrow 0, uncial script 6
n w: capital narrow 51, capital small 54, capital script 70
o w: cupped script 66, round narrow 80, cupped narrow 81
p w: open round 85, capital script 85, open script 88
q w: capital script 74, capital small 87, capital narrow 88
r w: capital narrow 77, hooked script 82, small narrow 82
s w: small small 93, narrow script 95, narrow narrow 99
t w: capital script 92, cross narrow 93, cross script 98
u w: split narrow 75, split small 89, capital script 89
v w: small small 68, upright small 74, upright narrow 76
w w: small small 53, small narrow 58, narrow small 58
a x: capital small 63, capital script 71, leaning small 73
b x: small script 91, script script 97, capital script 100
c x: small script 74, capped script 85, broken small 87
d x: uncial script 85, capital script 86, uncial small 91
e x: uncial script 78, small script 78, small small 81
f x: hooked small 90, hooked script 90, capital small 91
g x: capital script 84, curled script 87, spurred script 92
h x: capital script 83, capital small 87, low small 91
i x: capital small 76, script script 79, script small 79
j x: barred small 80, capital small 80, capital script 83
k x: capital small 57, small small 62, capital script 86
l x: script script 84, script small 86, long small 87
m x: capital small 79, uncial small 92, narrow script 94
n x: capital small 75, split small 88, split script 88
o x: round script 81, left script 85, right script 85
p x: capital small 92, capital script 93, small script 93
q x: capital script 84, capital small 96, small script 98
r x: small script 73, capital small 77, hooked small 79
s x: small script 74, narrow small 78, small small 85
t x: small small 77, straight script 77, small script 80
u x: capital small 79, split script 89, small small 90
v x: script small 50, small small 55, small script 69
w x: small small 76, narrow small 86, small script 86
x x: small small 0, script script 0, small script 62
a y: arched short 65, capital capital 66, capital small 68
b y: footed straight 40, small straight 61, footed round 68
c y: small short 77, capped short 78, capped capital 91
d y: uncial short 84, uncial small 87, capital straight 95
e y: uncial short 80, tailed short 83, capital short 83
f y: hooked short 55, small small 64, small round 73
g y: curled short 59, curled small 82, capital short 82
h y: small straight 0, low straight 28, low short 52
i y: capital capital 59, small capital 62, dotted capital 71
j y: capital capital 81, small capital 83, barred capital 85
k y: looped straight 61, capital capital 67, small straight 72
l y: small capital 62, footed small 66, small straight 73
m y: small straight 80, uncial straight 86, uncial round 88
n y: small straight 51, small round 65, split straight 73
o y: cupped small 80, slanted straight 83, slanted round 83
p y: capital short 82, open straight 84, open round 84
q y: capital small 91, capital capital 93, capital short 94
r y: hooked short 47, footed capital 73, tall capital 74
s y: narrow small 84, broken capital 85, small small 86
t y: straight capital 63, capital capital 68, straight small 76
u y: split capital 92, small small 94, capital straight 97
v y: small small 86, upright capital 88, small capital 88
w y: narrow capital 84, small capital 87, narrow short 89
x y: small capital 63, small small 70, script capital 77
y y: capital capital 83, small capital 91, capital small 91
a z: capital barred 69, leaning barred 72, leaning small 75
b z: capital small 97, footed barred 100, small barred 100
c z: capped small 78, capped barred 86, broken small 90
d z: capital small 94, uncial barred 100, open barred 100
e z: capital barred 51, barred barred 80, tailed barred 90
f z: capital barred 67, hooked barred 78, small small 78
g z: short small 88, curled small 94, capital barred 97
h z: capital barred 90, low small 98, small barred 100
i z: serifed small 52, dotted small 54, capital small 65
j z: barred small 60, capital small 76, small small 82
k z: capital barred 85, capital small 89, small barred 90
l z: capital small 73, tall small 78, footed small 81
m z: uncial small 98, capital barred 100, narrow barred 100
n z: split small 91, small small 93, capital barred 100
o z: lidded small 86, cupped small 86, round barred 95
p z: capital small 88, open barred 100, small barred 100
q z: capital small 89, capital barred 92, small barred 100
r z: flagged small 64, footed barred 70, hooked small 74
s z: narrow small 81, small small 85, broken small 99
t z: straight small 57, capital small 60, cross small 63
u z: capital small 89, split small 93, small barred 98
v z: upright small 67, script barred 77, small small 79
w z: script small 98, small small 98, narrow barred 100
x z: small small 69, small barred 77, script barred 87
y z: small small 86, capital small 87, short barred 88
z z: small small 4, barred barred 4, small barred 17
