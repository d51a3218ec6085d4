# A release's writer crashes halfway, and a hold is written later by servers that never saw it.
# When the release comes to light, it doesn't overturn the hold.
release R7 at s3
round s2 s3
round s2 s3
deliver s3 to s3     # Only s3 stores it.
lose all to all
crash s3

hold R7 at s1
settle
read R7 at s2
settle

restart s3
show R7
read R7 at s3
settle s1 s3
show R7
