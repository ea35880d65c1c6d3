night-1: wake little puppet
.u.o.p.r.p.f.
n.u.g.l.e.e.t
.t.e.......u.
....p.i.i.a.k
.....l.t.a.s.
....o.w.t.y.c
.e.d.e.a.n.i.
p.s.k.i.p.m.a
.n.l.m.r.c.e.
o.d.h.e.w.l.t

night-2: your strings are cut but you can move
.u.n.v.e.a.a.
e.p.r.y.....b
.r.s.n.......
k.l.a.m.....r
.s.i.n.y.o.a.
d.p.u.c.c.l.b
.h.e.t.t.t.u.
c.t.....i.i.a
.g.......e...
a.a.....r.c.u
.l.r...u...g.
c.t.s.a.n...n
.p.i.d.w.r.o.
a.n.l...s.t.g
.......i.e.r.
o...e.y.o.s.k
.p.i.h.r.c.m.
y.m.r.u.d.a.o
.u.t.s.b.e.i.
n.s.f.e.e.t.t

night-3: tick goes the clock and your heart made from pine
.g.u.p.p.e.e.
w.i.s.y.e.p.u
.b.n.r.r.f.o.
l.f.n.m......
.o.c.i.t...a.
a.m.a.c.e.o.o
.d.e.e.l...h.
t.m.m.a...p..
.d.t.e.u.....
n.t.r.u.o...i
...d.a.h.....
r...k.r.s.n.i
.a.n.e.a.d.y.
o.e.....r.s..
.........o.l.
r.s.....k.k.c
.t...p.a.h.h.
s.n.i.e.t.p.c
.y.a.e.w...u.
....l.g.o.i.d
.....e.t.s.a.
....e.i.t...o
.e.t.i.k.m.d.
l.e.r.c.u...c
.f.a.o.b...m.
c.n.r.t.g.n.s

night-4: the moon peers through the glass and holds her breath
.e.m.e.y.a.p.
t.l.t.u.h.a.e
.c.t.r.e.....
e.p.b.r......
.w.a.d.y.....
i.l.a.h.e.l.d
.m.e.h.s.i.a.
g.d.i.l.....r
.a.h.n.o...n.
p.m.o.a......
.s...a.....b.
n.t.u.s.e.f.d
.u.t.l.h.....
r...n.e.g.g.r
.....e...u.c.
n.p.r.s.h.t.k
.i.t.....h.m.
e.y.....t.r.o
.n.l.....n.b.
a.s.u.e.e.o.w
...m.c.r.s.t.
....o.a.o.a.k
.....n.p.s.f.
......t.h.u..
.e.o.m.d.c.e.
r.a.e.s...i.t
.....r...p.e.
o.i.g.l.h.d.t

night-5: other puppets dance when they are told but you choose
.e.t.o.u.i.d.
o...o.s.a.e..
.m.......u.a.
....n.u.c...p
.c.r.o.h.r.i.
....a.a.t.d.d
.c.b.u.......
n.t.r.y......
.t.p.o.f.....
e.l.t.d.m.o.s
.l.k.b.y.....
a.g.h.y......
...r.e.a.....
..s...t...s.w
.e.t.n.n.e.u.
l.........h.e
.i...t...w.i.
......h.e.e.p
.p.....a.d.i.
i.r.m.n...h.c
.t.......e.l.
y.d.s.p.s.w.t
.n.e.a.t...t.
a.....r...p.i
.l...u.g.p...
u.....t.o.r.e
.m.d.a.e.o.n.
n...o.h.s.e.o
.e...t.r.k...
b.c.c.a.f.e.u

night-6: every chisel here once took some small piece away from you
.s.r.r.n.y.d.
o.n.t.b.m.o.m
.d.......u.a.
........t.f..
.a.....r.y.o.
....d.i...f.e
.....t.c.a.r.
....e.w.a.e.n
.u...e.e.m...
..i...i.u.n.o
...p.r.c.e.w.
h.y.......p.e
.m.p.o...i...
t.l.s.a.l....
.l.n.r.m.....
a.o.t...g....
.m.e.o.i.o.l.
a.a.s.k.....b
.s.....c.c...
......t.n.e.o
.......d.s.a.
n.......t.r.f
.o.e...e.e.o.
m.....u.r.i.t
.......w.e.a.
l.....l.s.h.i
.a.s.h.e.c...
y.f.b.y.c...p
.......h.i.e.
l.o.m.e.v.e..
.g.d.o.r.t.a.
....e.d.t.s.n
.u.k.t.p.c...
..n.r...s.e.a

night-7: she fell asleep with the lamp still burning and your name upon her lips
e.c.p.e.s.r.k
.t.e.u...d.s.
e.s.n.t.r.n..
.r.g.i.e.l.l.
a.........f.i
.l.e...p.c.o.
a.......n.h.p
.t.....o.m...
......a...u.r
.n.m.u.e.d.t.
....o...u.d.s
.....n.o.r.e.
....t.o...w..
.a.a.h.n.n...
e.r.d.s.y.e.i
.u.n.i.a.....
....m.g......
.t.n.b.c.....
..u.l.i.b.p.k
.....r...y...
......t...s..
.c.s.l.i.....
....t.l...a.m
...k.p.m.....
f.......t.l.g
.......h.e.u.
........h.r.i
...p.l.p...w.
s.....d.i.t.b
.......w.l...
o.....s.e.e..
.t.t.e.n.u...
......e.l.e..
.n...l.y.a.o.
d.....s.h...e
.p.i.r.f.e.a.
e.a.e.h.n...c
.t...m.r.....
....i.a.s.o..

2027-01-08: painted dragons scramble behind the ribbons
r.u.n.i.n.g.r
.i.n.s.e.k.i.
..i.t.b.f.n.r
.......o.d.a.
..b.s.h.o.y.c
.t.e.t.a...e.
e.p.r.b.e.s.c
.o...h.i.....
h.n.o.d.e....
.....l.e.....
w.p.l.u.r.a.t
.m.s.e.b.l.b.
u.d.m.m.a.s.t
...k.o.n.s.r.
m.l.......c.d
.e...i.t.a.p.
a.d...o.r.o.g
.c...a.t.f...
......t.u.e.p
.....d.e.d.m.
....t.p.a...c
.g.s.i.a.n.t.
h.l.i.s.b.a.r
.s.....i.n.e.
w.n.o.e.y.e.r
