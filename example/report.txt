Stand of 32.5 acres, from 4 plots with a prism of 20

Species      Trees  Product  Sound volume
red oak        291  veneer       6,709.78  board feet
                    sawlog      37,063.75  board feet
                    pulp            16.50  cords
sugar maple    538  veneer      11,130.58  board feet
                    sawlog      19,386.93  board feet
                    pulp            38.85  cords
white pine     132  sawlog      56,987.92  board feet

Dollars      At the mill   Defects    Felling    Hauling     Margin     Roads  Standing value
red oak        39,430.45      0.00   9,109.20   3,516.91   4,731.65  1,043.63       21,029.06
sugar maple    47,599.05    716.01   7,823.18   3,756.10   5,625.96  1,403.20       28,274.60
white pine     25,013.29  1,078.36  11,315.54   3,335.11   2,872.19    303.17        6,108.92
Total         112,042.79  1,794.37  28,247.92  10,608.12  13,229.80  2,750.00       55,412.58
