# These figures are made up. Don't plan a real lift with them.
name: Example crawler crane, full counterweight
length unit: ft
weight unit: lb
interpolation: permitted

radius/boom    60        80        100
15             160000    150000    -
20             112000    111000    108000
30             61500     61000     60400
50             30100     29600     29000
70             -         18400     17900
