#!/bin/sh
# A busy station, whose long buffers carry it through either failure alone, meets both weeks apart.
set -eu

timeout 60 "$PROGRAM" simulate 7 3 --stripes 20000 --interruptions 0 --streams 300 \
  --block-time 1s --buffer 3m --second 1 --after 1000h > report

diff - report <<'END'
Design for 7 disks and width 3: a projective plane.
It has 7 blocks. Each disk is in 3, and each pair of disks in 1.
Declustered: each pair of disks shares 2,858 stripes.
Conventional: 2 groups of 3 disks, and 1 left idle.
Disk 0 fails, and disk 1 fails 1000h00m00s later, with 300 streams playing. A rebuild meets 0 interruptions.

                             declustered  conventional
Stripes                           20,006        20,006
Time to rebuild disk 0             2m52s        13m17s
Disk 1 fails during that              no            no
Wait skipped, not played      998h57m07s    998h46m42s
Time to rebuild disk 1             2m46s        12m57s
Pieces rebuilt again                   0             0
Survivors with extra load         7 of 7        3 of 7
Busiest one's extra time           33.5%         30.0%
Audio reads                    1,181,751     1,552,159
Late audio reads                       0             0
Late with no failure                   0             0
Reads of lost audio                    0             0
Stripes lost                           0             0
Blocks lost                            0             0
Blocks read back as written       40,012        40,012

          declustered              conventional
Survivor  extra reads  extra time   extra reads  extra time
       0        4,078       16.8%        22,272       14.8%
       1        4,027       16.6%        22,628       15.1%
       2        8,097       33.4%        44,900       30.0%
       3        8,105       33.4%             0        0.0%
       4        8,111       33.5%             0        0.0%
       5        8,113       33.5%             0        0.0%
       6        8,099       33.4%          idle           -

Declustered: the music keeps playing.

Conventional: the music keeps playing.
END
