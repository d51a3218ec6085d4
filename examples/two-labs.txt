# Two labs hold the same reel, and it's only released once each has lifted its own hold.
release R7 at s1
settle
hold R7 for moisture at s1
settle
hold R7 for caliper at s2
settle
read R7 at s3
settle

release R7 for moisture at s1
settle
read R7 at s3        # The caliper hold is still there.
settle

release R7 for caliper at s2
settle
read R7 at s3
settle
