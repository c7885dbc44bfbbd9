With fades:
0.20 s  fading to walk, from 0% walk and 0% run
0.70 s    right foot
1.20 s    left foot
1.30 s    hello
1.40 s  fading to run, from 100% walk and 0% run
1.53 s    right foot
1.79 s    left foot
1.80 s  fading to walk, from 50% walk and 50% run
2.00 s  fading to run, from 75% walk and 25% run
2.13 s    right foot
2.39 s    left foot
2.70 s    right foot
3.04 s    left foot
3.39 s    right foot
3.50 s  fading to idle, from 0% walk and 100% run
Traveled 9.20 m.

With a blend:
0.50 s    right foot, at 50% walk and 0% run
0.75 s    breath
1.00 s    left foot, at 50% walk and 0% run
1.30 s    hello
1.36 s    right foot, at 90% walk and 0% run
1.67 s    left foot, at 56% walk and 44% run
2.05 s    right foot, at 50% walk and 50% run
2.44 s    left foot, at 50% walk and 50% run
2.83 s    right foot, at 50% walk and 50% run
3.24 s    left foot, at 53% walk and 47% run
3.79 s    right foot, at 27% walk and 0% run
Traveled 6.76 m.
