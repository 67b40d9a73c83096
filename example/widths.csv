cluster,width
space,250
',250
(,330
),330
*,500
",",250
-,330
.,250
/,280
:,280
0,500
1,500
2,500
3,500
4,500
5,500
6,500
7,500
8,500
9,500
A,710
B,710
C,710
D,710
E,590
F,590
G,710
H,710
I,360
J,360
K,710
L,590
M,900
N,710
O,710
P,590
Q,710
R,710
S,590
T,590
U,710
V,710
W,900
X,710
Y,710
Z,590
a,440
b,500
c,440
d,500
e,440
f,350
g,500
h,500
i,280
j,280
k,500
l,280
m,750
n,500
o,500
p,500
q,500
r,350
s,350
t,280
u,500
v,500
w,750
x,500
y,500
z,440
অ,770
অ্যা,1100
আ,770
উ,520
ক,520
কা,740
ক্ত,630
ক্তা,850
ক্ষ্মী,960
খু,520
গ,520
গ্রা,850
ঘ,520
চ,520
জে,820
ঞ্জ,630
ঠি,740
ড়া,740
ড়ি,740
ডা,740
ঢা,740
ণ,520
তা,740
দ,520
দা,740
দে,820
ন,520
না,740
নি,740
নী,740
ন্দ্র,740
প,520
পা,740
বা,740
ব্দু,630
ব্রা,850
ভা,740
ম,520
মা,740
মু,520
মো,1040
ম্ম,630
য়া,740
য়ী,740
যু,520
র,520
রা,740
ল,520
লা,740
লি,740
লী,740
ল্লা,850
শু,520
স,520
সং,850
সা,740
স্থা,850
হ,520
হা,740
হ্ম,630
০,520
১,520
২,520
৩,520
৪,520
৫,520
৬,520
৭,520
৮,520
৯,520
