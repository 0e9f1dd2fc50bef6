#!/bin/sh
# A busy station, whose long buffers carry it through either failure alone, meets both weeks apart.
set -eu

timeout 60 "$PROGRAM" simulate 7 3 --stripes 20000 --interruptions 0 --streams 300 \
  --block-time 1s --buffer 3m --second 1 --after 1000h > report

diff - report <<'END'
Design for 7 disks and width 3: a projective plane.
It has 7 blocks. Each disk is in 3, and each pair of disks in 1.
Declustered: each pair of disks shares 2,858 stripes.
Conventional: 2 groups of 3 disks, and 1 left idle.
Disk 0 fails, and disk 1 fails 1000h00m00s later, with 300 streams playing. A rebuild meets 0 interruptions.

                             declustered  conventional
Stripes                           20,006        20,006
Time to rebuild disk 0             2m32s        10m51s
Disk 1 fails during that              no            no
Time to rebuild disk 1             2m28s        10m09s
Pieces rebuilt again                   0             0
Survivors with extra load         7 of 7        3 of 7
Busiest one's extra time           37.3%         35.1%
Audio reads                    1,170,209     1,441,706
Late audio reads                       0             0
Late with no failure                   0             0
Reads of lost audio                    0             0
Stripes lost                           0             0
Blocks lost                            0             0
Blocks read back as written       40,012        40,012

          declustered              conventional
Survivor  extra reads  extra time   extra reads  extra time
       0        4,027       18.7%        21,554       17.7%
       1        3,970       18.5%        21,302       17.4%
       2        7,977       37.1%        42,856       35.1%
       3        7,997       37.2%             0        0.0%
       4        7,997       37.2%             0        0.0%
       5        8,010       37.3%             0        0.0%
       6        7,990       37.2%          idle           -

Declustered: the music keeps playing.

Conventional: the music keeps playing.
END
