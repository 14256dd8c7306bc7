# The office's search order.
search house
search art

restrict House Serif*
