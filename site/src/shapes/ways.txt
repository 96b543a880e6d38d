a a: arched leaning 69, leaning arched 69, leaning leaning 69
a b: round small 48, round capital 58, two-storey capital 63
b b: script capital 100, capital script 100, capital capital 100
a c: two-storey broken 60, curled broken 61, curled small 68
b c: script broken 68, script small 81, small broken 82
c c: broken capped 85, capped broken 85, broken broken 92
a d: round capital 42, italic capital 53, leaning capital 56
b d: small small 58, capital small 73, script uncial 74
c d: small capital 53, broken uncial 70, broken capital 72
d d: uncial uncial 57, small capital 66, capital small 66
a e: two-storey italic 19, curled small 29, curled uncial 55
b e: capital script 49, script barred 68, script italic 77
c e: broken italic 71, small small 81, broken capital 82
d e: capital uncial 54, uncial small 68, capital small 70
e e: barred barred 49, capital capital 57, script italic 62
a f: leaning capital 59, arched capital 66, capital capital 69
b f: capital small 99, capital hooked 100, script long 100
c f: capped capital 91, capped small 96, broken capital 100
d f: capital hooked 89, small capital 91, uncial capital 93
e f: capital capital 76, barred hooked 76, capital small 78
f f: long long 30, small long 80, long small 80
a g: curled capital 67, arched capital 70, arched short 71
b g: small spurred 39, small small 59, capital capital 67
c g: capped short 77, capped curled 79, small curled 82
d g: capital capital 44, capital curled 68, uncial curled 71
e g: script curled 63, uncial capital 64, capital capital 71
f g: hooked short 60, small small 74, hooked small 74
g g: curled short 54, short curled 54, curled curled 66
a h: arched capital 43, leaning capital 56, italic small 57
b h: capital capital 68, script capital 91, small capital 93
c h: broken tailed 83, broken small 84, small tailed 89
d h: capital capital 69, open small 72, small tailed 81
e h: capital capital 57, italic small 78, barred capital 79
f h: capital capital 57, hooked capital 83, long capital 98
g h: spurred tailed 68, spurred small 73, small tailed 80
h h: capital capital 0, small capital 86, capital small 86
a i: leaning capital 78, round capital 81, arched capital 84
b i: capital capital 81, capital serifed 91, script capital 91
c i: capped serifed 78, capped capital 80, small script 86
d i: capital capital 77, capital serifed 89, uncial serifed 92
e i: capital serifed 70, capital capital 72, uncial script 90
f i: capital capital 66, capital serifed 73, small serifed 75
g i: curled serifed 91, curled capital 91, curled script 93
h i: capital capital 77, small capital 89, capital serifed 91
i i: capital capital 0, serifed serifed 0, small capital 22
a j: leaning barred 69, arched capital 75, leaning capital 78
b j: small small 88, script small 89, capital capital 92
c j: small capital 64, capped capital 69, small barred 70
d j: uncial capital 81, uncial barred 82, uncial small 94
e j: uncial capital 73, uncial barred 82, capital capital 82
f j: small small 52, hooked capital 56, hooked barred 64
g j: curled capital 68, curled barred 73, capital capital 88
h j: small small 86, tailed small 89, capital capital 93
i j: serifed barred 61, script barred 78, capital barred 80
j j: barred barred 100, capital barred 100, barred capital 100
a k: round capital 70, leaning capital 72, two-storey looped 76
b k: capital looped 84, script capital 99, capital small 100
c k: capped capital 95, broken looped 100, capped small 100
d k: open looped 85, uncial capital 93, small looped 93
e k: script looped 85, italic looped 93, barred small 93
f k: hooked capital 91, long looped 91, long small 93
g k: short small 78, spurred small 79, short looped 79
h k: capital capital 79, capital small 86, capital looped 87
i k: capital capital 78, capital small 89, capital looped 91
j k: small small 75, small looped 81, capital capital 85
k k: capital capital 97, small small 97, small capital 98
a l: italic capital 70, leaning capital 72, leaning tall 74
b l: capital long 91, script long 97, small long 100
c l: capped long 90, broken capital 93, broken long 95
d l: open capital 85, capital long 87, small capital 93
e l: capital long 84, capital tall 85, capital capital 90
f l: long long 70, capital tall 73, capital long 76
g l: short tall 76, spurred small 87, capital tall 90
h l: capital tall 76, capital capital 78, tailed script 82
i l: capital long 45, capital capital 59, small capital 64
j l: small tall 60, capital capital 71, capital tall 76
k l: capital long 84, capital script 94, small long 95
l l: long long 35, capital long 75, long capital 75
a m: capital capital 62, arched narrow 67, leaning capital 70
b m: capital narrow 71, small narrow 84, script narrow 84
c m: broken uncial 85, broken small 93, small uncial 94
d m: capital narrow 73, uncial uncial 76, open small 79
e m: small uncial 83, barred uncial 84, italic uncial 88
f m: capital narrow 89, capital uncial 92, capital capital 92
g m: curled uncial 83, short uncial 86, capital narrow 88
h m: capital narrow 58, small narrow 78, tailed narrow 82
i m: serifed uncial 88, capital narrow 88, capital uncial 90
j m: capital uncial 84, barred uncial 85, small uncial 97
k m: capital capital 62, small capital 66, looped narrow 71
l m: tall narrow 89, capital narrow 90, long narrow 91
m m: narrow narrow 55, capital capital 67, narrow capital 67
a n: italic small 34, round small 63, arched split 66
b n: capital capital 70, capital split 75, script split 77
c n: capped split 71, small split 90, capped capital 94
d n: open small 62, capital split 70, capital capital 70
e n: italic small 68, small small 76, capital split 77
f n: capital split 80, capital capital 81, hooked capital 100
g n: capital split 78, short small 79, capital small 82
h n: capital split 54, capital capital 55, small capital 86
i n: capital small 79, capital capital 85, serifed split 89
j n: capital split 83, capital small 84, small small 90
k n: capital capital 59, small capital 67, looped capital 75
l n: capital split 82, script split 82, tall capital 83
m n: narrow capital 52, narrow split 58, capital capital 61
n n: capital capital 0, wavy wavy 0, split split 55
a o: round right 26, two-storey slanted 55, arched round 56
b o: small left 56, capital left 66, script slanted 73
c o: small right 44, broken right 64, capped right 67
d o: capital left 41, uncial round 42, small right 57
e o: uncial right 44, italic slanted 55, barred right 66
f o: capital left 81, capital round 82, hooked round 85
g o: capital right 37, small right 64, curled left 70
h o: capital round 70, small slanted 75, capital left 77
i o: capital right 83, capital left 85, capital round 86
j o: capital round 82, capital left 85, barred round 88
k o: capital round 80, capital left 82, capital right 92
l o: script round 84, capital left 85, capital round 86
m o: uncial round 69, uncial slanted 70, narrow round 77
n o: split round 62, capital round 70, split left 73
o o: round round 0, slanted slanted 0, slanted right 56
a p: italic open 35, two-storey capital 57, leaning capital 57
b p: script capital 100, capital capital 100, capital small 100
c p: small small 74, small capital 78, broken capital 82
d p: small small 0, open small 47, small capital 55
e p: script capital 68, uncial capital 72, uncial small 73
f p: capital open 99, small open 100, small small 100
g p: small small 62, capital capital 66, spurred small 70
h p: capital capital 57, capital small 87, small capital 100
i p: capital capital 72, serifed capital 88, script capital 93
j p: capital capital 75, small capital 81, barred capital 96
k p: capital capital 95, small capital 100, looped capital 100
l p: small small 77, long capital 80, script capital 97
m p: narrow capital 79, narrow small 86, uncial capital 92
n p: split capital 72, capital capital 75, split small 84
o p: left small 64, left capital 65, slanted capital 76
p p: capital capital 100, open open 100, small capital 100
a q: arched capital 63, round capital 68, leaning capital 69
b q: small small 0, capital small 75, script capital 86
c q: capped capital 71, small capital 74, capped small 92
d q: uncial capital 48, capital small 60, capital capital 74
e q: small capital 74, uncial capital 75, barred capital 76
f q: capital small 89, capital capital 91, hooked capital 92
g q: curled capital 64, short capital 90, spurred capital 91
h q: tailed small 58, capital capital 82, capital small 84
i q: script capital 82, serifed capital 88, capital capital 92
j q: capital capital 90, barred capital 95, small capital 96
k q: looped small 70, small small 70, capital small 84
l q: tall small 74, script small 86, capital small 87
m q: uncial capital 66, narrow capital 73, narrow small 84
n q: capital capital 69, small small 76, split capital 77
o q: round capital 37, left capital 55, right small 65
p q: small small 65, capital small 72, capital capital 84
q q: capital capital 50, small capital 83, capital small 83
a r: two-storey open 62, leaning capital 62, italic footed 67
b r: capital hooked 98, script small 99, capital capital 100
c r: capped footed 89, broken open 90, small capital 91
d r: open open 81, small capital 85, uncial footed 87
e r: script open 68, italic open 79, barred open 81
f r: hooked open 87, capital footed 91, long capital 91
g r: short hooked 63, capital capital 77, small hooked 86
h r: capital capital 71, capital footed 78, capital small 79
i r: serifed footed 65, capital small 65, small small 70
j r: capital hooked 17, barred hooked 34, capital small 57
k r: small capital 88, capital capital 89, capital footed 96
l r: long small 75, long footed 82, long open 85
m r: narrow capital 60, uncial capital 89, narrow small 90
n r: capital capital 62, capital open 67, split capital 79
o r: left capital 73, round small 80, round capital 81
p r: capital footed 99, capital capital 100, capital hooked 100
q r: capital footed 77, small capital 78, small footed 83
r r: footed footed 87, capital capital 90, footed small 91
a s: arched narrow 88, leaning narrow 88, capital small 88
b s: capital broken 73, capital narrow 85, small narrow 100
c s: capped broken 72, small small 79, capped narrow 80
d s: uncial small 81, uncial narrow 86, capital narrow 95
e s: script broken 54, uncial small 82, capital narrow 85
f s: hooked narrow 77, long narrow 85, small broken 86
g s: curled broken 63, short broken 76, capital broken 77
h s: capital narrow 94, capital small 100, small narrow 100
i s: script narrow 67, serifed narrow 70, capital narrow 78
j s: barred narrow 72, barred broken 81, capital narrow 85
k s: capital broken 81, small broken 87, capital narrow 94
l s: long narrow 86, capital narrow 86, script narrow 91
m s: uncial narrow 96, uncial broken 97, narrow narrow 100
n s: split broken 86, small narrow 94, small small 97
o s: round small 82, left small 87, round narrow 88
p s: capital narrow 91, capital small 97, capital broken 100
q s: capital narrow 88, capital small 91, capital broken 100
r s: hooked narrow 65, footed narrow 68, footed broken 71
s s: broken broken 4, narrow narrow 7, small narrow 35
a t: curled hooked 68, capital capital 71, two-storey hooked 75
b t: script hooked 83, small hooked 91, capital cross 93
c t: capped capital 83, capped cross 83, broken capital 93
d t: capital small 85, uncial small 85, capital cross 91
e t: capital capital 76, capital cross 82, capital small 90
f t: long cross 75, hooked cross 80, capital cross 84
g t: curled small 92, capital cross 93, short cross 94
h t: tailed hooked 79, small hooked 87, capital cross 89
i t: capital capital 34, serifed capital 36, capital cross 38
j t: barred cross 80, barred capital 81, barred small 81
k t: capital small 83, capital cross 89, small small 89
l t: long cross 38, long capital 51, capital capital 61
m t: uncial hooked 85, uncial capital 88, uncial cross 91
n t: small hooked 79, capital small 83, split small 84
o t: slanted hooked 80, round small 81, round cross 85
p t: capital cross 87, capital capital 92, open hooked 92
q t: capital cross 76, capital small 80, small cross 82
r t: footed capital 64, footed cross 73, hooked capital 78
s t: narrow capital 68, narrow small 71, narrow cross 72
t t: cross cross 37, capital cross 47, cross capital 47
a u: arched capital 28, leaning capital 59, capital capital 66
b u: script small 65, capital split 74, script capital 76
c u: capped capital 70, small capital 79, broken capital 82
d u: uncial capital 55, capital capital 61, uncial split 68
e u: capital small 72, capital capital 75, uncial capital 81
f u: capital capital 72, capital small 72, hooked capital 73
g u: curled capital 66, capital capital 75, curled small 81
h u: small small 50, capital split 55, capital capital 59
i u: capital small 78, capital capital 85, serifed capital 92
j u: barred capital 100, capital capital 100, barred split 100
k u: capital split 68, capital small 70, small split 78
l u: capital capital 75, capital small 80, tall capital 80
m u: narrow split 68, narrow capital 71, small small 72
n u: small small 0, split small 51, capital split 61
o u: round capital 43, right split 69, round small 72
p u: open small 59, capital small 61, capital capital 69
q u: capital capital 65, capital small 79, small split 84
r u: hooked capital 62, small split 63, capital small 63
s u: broken split 85, narrow capital 87, small capital 91
t u: cross split 86, cross small 88, cross capital 91
u u: capital capital 61, split split 62, small small 100
a v: capital small 27, leaning upright 28, leaning script 40
b v: capital small 88, script script 89, small script 96
c v: capped script 69, small script 78, broken script 79
d v: uncial script 64, capital small 82, capital script 82
e v: capital small 79, uncial script 79, small script 79
f v: capital small 75, hooked upright 76, hooked small 80
g v: curled script 69, capital script 74, short script 88
h v: capital script 62, capital small 63, capital upright 66
i v: capital upright 73, serifed small 76, capital script 77
j v: barred small 82, capital upright 85, barred upright 85
k v: capital small 60, capital script 64, capital upright 70
l v: capital script 73, capital small 74, tall small 75
m v: uncial script 78, narrow script 78, capital upright 80
n v: split small 54, split script 55, split upright 66
o v: round script 57, slanted small 78, left small 81
p v: capital small 81, small script 97, open small 100
q v: capital script 66, small upright 81, small small 92
r v: footed small 65, hooked script 66, small script 66
s v: narrow small 82, narrow upright 83, small small 85
t v: capital small 77, cross small 81, hooked small 82
u v: capital script 65, capital small 68, split small 69
v v: small script 65, script small 65, script script 67
a w: arched script 57, capital narrow 70, arched small 70
b w: capital small 77, capital narrow 82, script round 83
c w: capped script 87, small script 92, broken script 92
d w: uncial script 69, capital narrow 76, capital script 84
e w: capital narrow 91, capital small 91, small narrow 91
f w: hooked script 89, capital narrow 90, capital script 91
g w: curled script 83, capital script 90, short narrow 94
h w: capital narrow 61, capital small 70, small round 79
i w: capital narrow 88, serifed script 91, capital script 91
j w: barred small 94, barred script 98, capital narrow 100
k w: capital narrow 69, small narrow 77, capital small 80
l w: tall narrow 89, capital narrow 90, capital small 92
m w: small round 0, narrow narrow 0, uncial script 6
n w: capital narrow 48, capital small 52, split narrow 69
o w: round script 72, round narrow 78, slanted script 79
p w: capital narrow 79, open round 81, capital small 84
q w: capital script 71, capital small 81, capital narrow 83
r w: capital narrow 74, small narrow 82, hooked script 83
s w: small small 90, narrow script 97, small script 97
t w: small small 83, capital script 90, hooked small 91
u w: split narrow 68, split small 82, split script 90
v w: small small 65, upright small 70, upright narrow 71
w w: small small 53, small narrow 59, narrow small 59
a x: capital small 63, leaning small 74, capital script 76
b x: small script 87, script script 93, capital script 97
c x: small script 77, capped script 87, capped small 91
d x: capital script 86, uncial script 87, small script 89
e x: uncial script 81, small script 81, small small 88
f x: hooked small 92, hooked script 92, capital small 95
g x: capital script 85, curled script 92, spurred script 92
h x: capital script 90, capital small 96, small script 100
i x: script script 79, serifed script 80, script small 82
j x: barred small 82, barred script 88, capital small 89
k x: capital small 59, small small 64, capital script 93
l x: script script 86, script small 86, long small 92
m x: capital small 73, capital script 93, uncial small 94
n x: capital small 74, capital script 91, split script 94
o x: round script 85, left script 86, right script 86
p x: small script 87, capital script 92, capital small 94
q x: capital script 81, small script 91, small small 99
r x: small script 75, capital small 79, hooked small 86
s x: small script 75, narrow small 81, small small 87
t x: small small 77, capital small 81, small script 82
u x: capital small 86, split script 95, small script 98
v x: script small 55, small small 56, small script 73
w x: small small 73, narrow small 80, small script 82
x x: small small 0, script script 0, small script 69
a y: arched short 65, capital small 67, capital capital 68
b y: script straight 43, script round 71, capital short 81
c y: capped short 78, small short 80, capped straight 91
d y: uncial short 80, capital straight 84, uncial small 88
e y: uncial short 81, capital short 85, capital straight 88
f y: hooked short 57, small small 65, small round 72
g y: curled short 65, capital short 85, curled small 88
h y: small straight 0, small round 53, small short 75
i y: capital capital 68, small capital 72, serifed small 81
j y: barred small 87, barred capital 88, capital capital 91
k y: looped straight 62, small straight 66, capital capital 71
l y: small capital 70, tall straight 73, small straight 75
m y: small straight 77, narrow straight 85, uncial straight 86
n y: small straight 48, small round 61, split straight 73
o y: slanted round 77, slanted straight 78, round short 81
p y: open round 73, open straight 78, capital short 80
q y: capital short 86, capital straight 93, capital small 94
r y: hooked short 51, footed capital 78, open straight 80
s y: narrow small 87, small small 88, broken short 92
t y: capital capital 73, cross capital 77, small capital 81
u y: split straight 89, small small 91, capital small 94
v y: upright straight 82, script short 88, script small 89
w y: narrow capital 84, small capital 86, small small 87
x y: small capital 67, small small 71, script small 78
y y: capital capital 88, small capital 97, capital small 97
a z: leaning barred 69, capital barred 69, leaning small 72
b z: capital barred 92, small barred 100, script barred 100
c z: broken small 86, capped small 88, capped barred 95
d z: capital barred 94, uncial barred 97, open barred 97
e z: capital barred 55, barred barred 74, small small 88
f z: capital barred 70, hooked barred 79, small small 82
g z: short barred 85, capital barred 88, curled barred 94
h z: capital barred 90, small barred 100, tailed barred 100
i z: serifed small 54, capital small 70, small barred 81
j z: barred small 63, capital small 80, small small 89
k z: capital barred 83, capital small 85, small barred 86
l z: capital small 84, long small 86, tall small 89
m z: uncial barred 91, capital barred 94, narrow barred 96
n z: split small 95, small barred 97, capital barred 100
o z: round small 87, left small 93, right small 95
p z: capital barred 90, open barred 100, small barred 100
q z: capital small 91, capital barred 92, small barred 100
r z: footed small 71, hooked small 77, small barred 80
s z: narrow small 83, small small 88, broken small 100
t z: capital small 62, cross small 69, small small 83
u z: capital small 91, split small 95, small barred 96
v z: upright small 66, script barred 75, small small 79
w z: small small 90, script barred 94, narrow barred 96
x z: small small 66, small barred 72, script barred 83
y z: small small 86, short barred 88, short small 88
z z: small small 4, barred barred 4, small barred 19
