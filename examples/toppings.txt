# Ann changes two burgers' toppings while the grill's screen is disconnected.
servers ann
stations grill
wireless loss=30 repeat=10 delay=3

ann: order burger at grill patty=medium toppings=onion
ann: order burger at grill patty=rare toppings=onion
sync
disconnect grill
ann: change ann-1 toppings=pickles
ann: change ann-2 toppings=none

# The cook finishes the first burger, and only gets as far as the second one's patty.
grill: start ann-1
grill: start ann-1
grill: finish ann-1
grill: start ann-2
show

# So the first change is a remake, and the second is an update.
connect grill
sync
show
