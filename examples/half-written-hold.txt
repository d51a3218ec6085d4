# A hold's writer crashes halfway. Once a clerk has seen the hold, it stays.
release R7 at s1
settle

hold R7 at s1
round                # It asks for version numbers,
round                # reserves a higher one,
deliver s1 to s2     # and stores it on s2 alone.
lose s1 to all
crash s1
show R7

read R7 at s2        # This read finds the hold, and writes it back to s3.
settle
crash s2
restart s1
read R7 at s1        # So this one finds it too, without s2.
settle
