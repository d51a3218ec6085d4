# Play this with --quick-reads. A read takes one round, but leaves its own server behind.
crash s3
hold R7 for moisture at s1
settle
restart s3

read R7 at s3
lose s3 to s3
round                # s1 and s2 agree, so the read answers, and stores nothing.
show R7

release R7 for moisture at s3
settle               # s3 still hasn't saved the hold, so it refuses.
