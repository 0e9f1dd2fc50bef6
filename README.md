# decluster

Spreads parity stripes over disks using block designs.

    stet build -o tmp/decluster
    tmp/decluster design 5 3 --blocks
