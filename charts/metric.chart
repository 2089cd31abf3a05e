# These figures are made up. Don't plan a real lift with them.
name: Example 50 t mobile crane, outriggers fully extended
length unit: m
weight unit: t
interpolation: forbidden

radius/boom    10     20     30
3              50     30     -
5              32     28     14
8              17     18     15
12             -      9      8
16             -      5.2    5.6
24             -      -      2.45
