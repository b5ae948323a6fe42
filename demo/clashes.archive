# Hints like these are left when a tool substitutes one statement into another.
nameless 1
0 const Real
1 var 1
2 var 0
3 lt 1 2
4 exists x 0 3
5 forall x 0 4
6 const e
7 lt 6 2
8 exists e 0 7
theorem unbounded 5
theorem above_e 8
end
