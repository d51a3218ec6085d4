# Two of the three servers are down. Hearing its own reply three times doesn't help the third.
crash s2
crash s3
hold R7 at s1
deliver s1 to s1
repeat s1 to s1
repeat s1 to s1
settle
timeout s1

restart s2
hold R7 at s1
lose s1 to s2        # A lost request only delays a write.
settle
retry s1
settle
