# A ring of four streets, fed through one trunk main.
#
#   gate --trunk-- nw --north-- ne
#                  |             |
#                west          east
#                  |             |
#                  sw --south-- se --lane-- end
junction gate nw ne se sw end

pipe trunk gate nw
pipe north nw ne
pipe east  ne se
pipe south se sw
pipe west  sw nw
pipe lane  se end

valve V1 trunk gate
valve V2 north nw
valve V3 east  ne stuck
valve V4 east  se
valve V5 south sw
valve V6 west  nw stuck
valve V7 west  sw

source city-gate gate

customer bakery   north
customer laundry  east
customer school   south
customer cottages lane
customer hospital sw protected
