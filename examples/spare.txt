# The grill's screen drops out, so the oven takes on its order, and both of them make it.
servers ann
stations grill oven

ann: order melt at grill cheese=swiss
sync
disconnect grill
oven: start ann-1
grill: start ann-1
grill: finish ann-1
oven: finish ann-1

# A crash loses nothing that the screen had confirmed.
crash grill
restart grill
connect grill
sync
tickets ann
