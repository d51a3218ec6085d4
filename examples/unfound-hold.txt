# A release lifts a hold that it never found, even after a clerk has read that hold. It can, because
# it began while the hold was being written.
hold R7 at s1
hold R7 at s3
round
round
deliver s1 to all
lose s3 to all       # s3's hold isn't stored yet,
deliver all to s1    # but s1's is confirmed.

release R7 at s1     # This rests on s1's hold.
round s1 s2
round s1 s2
deliver s1 to s1     # Only s1 stores it.
lose all to all
crash s1

retry s3             # s3's hold is confirmed,
settle
read R7 at s2        # and read.
settle

restart s1
read R7 at s1        # This read finds the release, which has the higher version.
settle
