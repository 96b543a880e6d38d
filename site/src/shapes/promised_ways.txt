# The two forms that each way's number stands for, in the links and shelves that people already
# have. A line has two letters, and then the forms of each for ways 0, 1 and 2.
#
# This is a record, so don't change it or make it again. If a test disagrees with it, your edit
# would redraw someone's card. See "Changing the alphabet" in README.md.

a a: leaning leaning, arched leaning, leaning arched
a b: italic footed, hooked capital, round capital
b b: capital capital, script capital, capital script
a c: curled broken, two-storey broken, curled small
b c: script broken, script small, small broken
c c: broken capped, capped broken, broken broken
a d: round capital, leaning capital, italic capital
b d: footed open, script small, capital small
c d: small capital, broken capital, broken uncial
d d: uncial uncial, uncial capital, capital uncial
a e: two-storey italic, curled small, leaning capital
b e: capital script, script small, script italic
c e: broken italic, capped script, small small
d e: capital uncial, uncial small, uncial tailed
e e: barred barred, italic italic, italic barred
a f: leaning capital, arched capital, capital capital
b f: capital capital, small capital, script capital
c f: capped capital, broken capital, small capital
d f: capital capital, capital hooked, small capital
e f: capital small, barred hooked, uncial hooked
f f: long long, long hooked, hooked long
a g: arched capital, curled capital, round curled
b g: small spurred, footed open, capital capital
c g: capped short, small curled, capped curled
d g: capital capital, capital curled, uncial curled
e g: script curled, uncial capital, capital capital
f g: hooked short, small small, small short
g g: curled short, short curled, curled curled
a h: arched capital, italic low, leaning capital
b h: capital capital, script capital, capital low
c h: broken low, broken tailed, broken small
d h: capital capital, open low, open small
e h: capital capital, barred capital, small low
f h: capital capital, hooked capital, capital low
g h: spurred low, spurred tailed, open small
h h: capital capital, capital low, low capital
a i: leaning capital, round capital, hooked capital
b i: capital capital, script capital, small capital
c i: capped serifed, capped dotted, capped capital
d i: capital capital, uncial capital, capital dotted
e i: capital serifed, capital capital, tailed capital
f i: capital capital, capital dotted, capital serifed
g i: curled capital, curled script, curled dotted
h i: capital capital, low capital, small capital
i i: capital capital, serifed serifed, small capital
a j: leaning barred, arched capital, leaning capital
b j: small small, script small, capital capital
c j: small capital, small barred, capped capital
d j: uncial capital, uncial barred, small small
e j: uncial capital, uncial barred, capital capital
f j: small small, hooked capital, hooked small
g j: curled capital, curled barred, capital capital
h j: low small, small small, low capital
i j: serifed barred, dotted barred, capital capital
j j: capital capital, capital barred, barred capital
a k: hooked looped, leaning capital, round capital
b k: capital capital, capital looped, capital small
c k: capped capital, broken capital, broken looped
d k: open looped, capital capital, small looped
e k: capital capital, script looped, tailed capital
f k: capital capital, capital small, long small
g k: short small, short looped, spurred small
h k: capital capital, capital small, capital looped
i k: capital capital, capital small, script capital
j k: small small, small looped, small capital
k k: capital capital, small small, small capital
a l: italic capital, hooked capital, leaning capital
b l: capital long, capital capital, capital tall
c l: broken footed, capped capital, small long
d l: open capital, capital long, capital capital
e l: capital capital, capital long, capital footed
f l: long long, capital long, long footed
g l: short tall, capital small, capital tall
h l: capital tall, capital capital, capital long
i l: capital long, capital capital, small capital
j l: small tall, capital capital, small small
k l: capital long, capital capital, capital tall
l l: long long, capital long, long capital
a m: capital capital, arched narrow, leaning capital
b m: capital narrow, capital uncial, small uncial
c m: broken uncial, capped narrow, small uncial
d m: uncial uncial, capital narrow, capital uncial
e m: barred uncial, small uncial, capital narrow
f m: capital narrow, capital uncial, capital capital
g m: curled uncial, capital uncial, short uncial
h m: capital narrow, low capital, small narrow
i m: capital narrow, capital uncial, capital capital
j m: capital uncial, barred uncial, small uncial
k m: capital capital, small capital, looped narrow
l m: capital narrow, capital uncial, long narrow
m m: narrow narrow, uncial capital, capital uncial
a n: italic small, round small, leaning split
b n: capital capital, capital split, script split
c n: capped split, small split, capped small
d n: open small, capital capital, uncial split
e n: tailed split, capital capital, barred small
f n: capital capital, capital small, hooked small
g n: open small, capital split, short small
h n: capital split, capital capital, low capital
i n: capital small, dotted split, capital capital
j n: capital small, capital split, small small
k n: capital capital, small capital, capital split
l n: long small, script split, capital capital
m n: narrow capital, narrow split, uncial capital
n n: capital capital, wavy wavy, split split
a o: round right, leaning lidded, two-storey slanted
b o: small left, capital left, script lidded
c o: small right, broken right, capped slanted
d o: uncial round, capital left, small right
e o: uncial right, italic slanted, tailed left
f o: capital cupped, capital round, hooked lidded
g o: capital right, curled lidded, curled left
h o: low lidded, capital round, capital cupped
i o: capital right, capital round, dotted lidded
j o: barred cupped, capital cupped, capital round
k o: capital cupped, capital round, capital left
l o: capital lidded, tall lidded, footed lidded
m o: uncial lidded, uncial slanted, narrow cupped
n o: split lidded, capital round, capital lidded
o o: round round, slanted slanted, left right
a p: italic open, hooked capital, leaning capital
b p: capital capital, small small, script small
c p: small small, small capital, broken capital
d p: small small, open small, small capital
e p: script capital, uncial capital, small capital
f p: capital capital, hooked capital, capital small
g p: capital capital, open open, spurred small
h p: capital capital, low capital, capital small
i p: capital capital, dotted capital, script capital
j p: capital capital, small capital, barred capital
k p: capital capital, small small, looped small
l p: long capital, small small, capital capital
m p: narrow capital, uncial small, uncial capital
n p: capital capital, small capital, capital small
o p: left capital, left small, lidded capital
p p: capital capital, small capital, capital small
a q: arched capital, capital capital, round capital
b q: small small, capital small, script capital
c q: capped capital, small capital, capped small
d q: uncial capital, capital small, capital capital
e q: tailed capital, uncial capital, barred capital
f q: capital capital, hooked capital, capital small
g q: curled capital, short capital, curled small
h q: low small, tailed small, capital capital
i q: script capital, serifed capital, dotted capital
j q: capital capital, barred capital, small capital
k q: looped small, small small, capital capital
l q: small small, footed small, capital capital
m q: uncial capital, narrow capital, uncial small
n q: capital capital, split capital, small small
o q: round capital, left capital, right capital
p q: small small, capital small, capital capital
q q: capital capital, small capital, capital small
a r: hooked capital, italic open, round capital
b r: capital flagged, script tall, small tall
c r: capped footed, capped flagged, broken footed
d r: uncial tall, small capital, open open
e r: script open, capital flagged, barred open
f r: capital flagged, capital tall, capital hooked
g r: short hooked, capital capital, curled hooked
h r: capital capital, capital flagged, capital footed
i r: capital flagged, small flagged, serifed footed
j r: capital hooked, barred hooked, barred footed
k r: capital flagged, small tall, capital footed
l r: long tall, tall tall, capital flagged
m r: narrow capital, narrow flagged, uncial small
n r: capital capital, capital open, split capital
o r: left capital, cupped flagged, lidded hooked
p r: capital flagged, capital tall, capital hooked
q r: small capital, capital footed, capital tall
r r: flagged flagged, footed flagged, flagged footed
a s: capital narrow, capital small, arched narrow
b s: capital broken, capital narrow, script narrow
c s: small small, small narrow, capped broken
d s: uncial small, uncial narrow, capital narrow
e s: script broken, uncial small, uncial narrow
f s: hooked narrow, capital narrow, long narrow
g s: curled broken, short broken, capital broken
h s: capital narrow, low narrow, capital small
i s: script narrow, capital narrow, small narrow
j s: barred narrow, capital narrow, barred broken
k s: capital broken, capital narrow, small broken
l s: script narrow, capital narrow, long narrow
m s: uncial narrow, uncial broken, narrow narrow
n s: small narrow, split broken, capital narrow
o s: cupped broken, round small, lidded broken
p s: capital narrow, capital small, small narrow
q s: capital narrow, capital small, small narrow
r s: hooked narrow, flagged narrow, footed narrow
s s: broken broken, narrow narrow, small narrow
a t: curled hooked, capital capital, capital straight
b t: script hooked, footed hooked, small hooked
c t: capped cross, capped capital, capped straight
d t: uncial small, capital small, capital cross
e t: capital capital, capital cross, capital straight
f t: hooked cross, long cross, capital cross
g t: short straight, capital straight, curled capital
h t: low hooked, tailed hooked, capital straight
i t: dotted capital, capital capital, capital cross
j t: small straight, small cross, capital straight
k t: capital cross, small straight, small small
l t: long cross, footed capital, footed cross
m t: uncial hooked, uncial capital, uncial cross
n t: small hooked, split hooked, capital small
o t: cupped cross, cupped small, slanted hooked
p t: capital cross, capital capital, capital straight
q t: capital cross, capital straight, small straight
r t: flagged cross, flagged capital, footed capital
s t: narrow capital, narrow small, narrow cross
t t: cross cross, capital cross, cross capital
a u: arched capital, leaning capital, capital capital
b u: footed small, script capital, script split
c u: capped capital, small capital, broken capital
d u: uncial capital, capital capital, uncial split
e u: capital small, capital capital, tailed small
f u: hooked capital, capital capital, capital split
g u: curled capital, capital capital, curled small
h u: low small, small small, capital split
i u: capital small, capital capital, dotted capital
j u: capital small, small small, capital capital
k u: capital split, capital small, small split
l u: capital capital, capital small, tall capital
m u: narrow split, small small, uncial capital
n u: small small, split small, capital split
o u: round capital, cupped capital, right split
p u: open small, capital small, capital capital
q u: capital capital, capital small, small capital
r u: hooked capital, small split, footed split
s u: narrow capital, small capital, narrow small
t u: cross split, straight split, capital split
u u: capital capital, split split, small small
a v: capital small, leaning upright, leaning script
b v: script small, capital small, capital upright
c v: capped script, small script, broken script
d v: uncial script, capital small, capital script
e v: tailed script, uncial script, small script
f v: capital small, hooked upright, hooked small
g v: curled script, capital script, short script
h v: capital small, capital script, capital upright
i v: capital upright, capital script, capital small
j v: barred small, barred upright, capital script
k v: capital small, capital script, small small
l v: capital small, tall small, long upright
m v: uncial script, narrow script, capital upright
n v: split small, split script, split upright
o v: cupped small, round script, lidded upright
p v: capital small, capital upright, small upright
q v: capital script, small upright, small small
r v: hooked script, flagged small, footed small
s v: narrow small, narrow script, narrow upright
t v: straight small, capital small, cross small
u v: capital script, capital small, split small
v v: small script, script small, script script
a w: arched script, capital narrow, arched small
b w: capital small, script round, script script
c w: small script, capped script, capped narrow
d w: uncial script, capital script, capital narrow
e w: capital narrow, tailed narrow, uncial script
f w: capital narrow, hooked script, capital script
g w: curled script, capital script, capital narrow
h w: capital narrow, capital small, low round
i w: capital narrow, capital script, serifed script
j w: barred small, capital narrow, barred script
k w: capital narrow, capital small, small narrow
l w: capital narrow, long narrow, capital script
m w: small round, narrow narrow, uncial script
n w: capital narrow, capital small, capital script
o w: cupped script, round narrow, cupped narrow
p w: open round, capital script, open script
q w: capital script, capital small, capital narrow
r w: capital narrow, hooked script, small narrow
s w: small small, narrow script, narrow narrow
t w: capital script, cross narrow, cross script
u w: split narrow, split small, capital script
v w: small small, upright small, upright narrow
w w: small small, small narrow, narrow small
a x: capital small, capital script, leaning small
b x: small script, script script, capital script
c x: small script, capped script, broken small
d x: uncial script, capital script, uncial small
e x: uncial script, small script, small small
f x: hooked small, hooked script, capital small
g x: capital script, curled script, spurred script
h x: capital script, capital small, low small
i x: capital small, script script, script small
j x: barred small, capital small, capital script
k x: capital small, small small, capital script
l x: script script, script small, long small
m x: capital small, uncial small, narrow script
n x: capital small, split small, split script
o x: round script, left script, right script
p x: capital small, capital script, small script
q x: capital script, capital small, small script
r x: small script, capital small, hooked small
s x: small script, narrow small, small small
t x: small small, straight script, small script
u x: capital small, split script, small small
v x: script small, small small, small script
w x: small small, narrow small, small script
x x: small small, script script, small script
a y: arched short, capital capital, capital small
b y: footed straight, small straight, footed round
c y: small short, capped short, capped capital
d y: uncial short, uncial small, capital straight
e y: uncial short, tailed short, capital short
f y: hooked short, small small, small round
g y: curled short, curled small, capital short
h y: small straight, low straight, low short
i y: capital capital, small capital, dotted capital
j y: capital capital, small capital, barred capital
k y: looped straight, capital capital, small straight
l y: small capital, footed small, small straight
m y: small straight, uncial straight, uncial round
n y: small straight, small round, split straight
o y: cupped small, slanted straight, slanted round
p y: capital short, open straight, open round
q y: capital small, capital capital, capital short
r y: hooked short, footed capital, tall capital
s y: narrow small, broken capital, small small
t y: straight capital, capital capital, straight small
u y: split capital, small small, capital straight
v y: small small, upright capital, small capital
w y: narrow capital, small capital, narrow short
x y: small capital, small small, script capital
y y: capital capital, small capital, capital small
a z: capital barred, leaning barred, leaning small
b z: capital small, footed barred, small barred
c z: capped small, capped barred, broken small
d z: capital small, uncial barred, open barred
e z: capital barred, barred barred, tailed barred
f z: capital barred, hooked barred, small small
g z: short small, curled small, capital barred
h z: capital barred, low small, small barred
i z: serifed small, dotted small, capital small
j z: barred small, capital small, small small
k z: capital barred, capital small, small barred
l z: capital small, tall small, footed small
m z: uncial small, capital barred, narrow barred
n z: split small, small small, capital barred
o z: lidded small, cupped small, round barred
p z: capital small, open barred, small barred
q z: capital small, capital barred, small barred
r z: flagged small, footed barred, hooked small
s z: narrow small, small small, broken small
t z: straight small, capital small, cross small
u z: capital small, split small, small barred
v z: upright small, script barred, small small
w z: script small, small small, narrow barred
x z: small small, small barred, script barred
y z: small small, capital small, short barred
z z: small small, barred barred, small barred
