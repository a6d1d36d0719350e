LIC-2027-0042
LIC-2027-0043
LIC-2027-0044
