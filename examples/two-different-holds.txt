# Two servers agree that a reel is on hold, but even with --quick-reads, a read has to write back.
hold R7 at s1
settle
release R7 at s2
settle s2 s3         # s1 misses the release.
lose all to all

hold R7 at s2
round
round
deliver s2 to s2     # Only s2 stores the second hold.
lose all to all
timeout s2
show R7

read R7 at s1        # This read shows the second hold.
settle s1 s2
read R7 at s3        # If it hadn't stored it, this one would show the earlier release.
settle s1 s3
